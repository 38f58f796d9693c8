"""Builds studies of up to the largest size, and decides on them, for the scripts here and in slow/."""
from client import call

# The most judgments in a batch, in a study, and in one list to retract or restore.
BATCH, STUDY, LISTED = 10_000, 100_000, 1_000

# The title or reason that takes the most bytes.
LONGEST = "🪙" * 200


def coin(number):
    """A name of the greatest length."""
    return f"{'Ö' * 29}{number:06}"


def judgment(a, b, verdict="same", side="front"):
    return {"a": coin(a), "b": coin(b), "side": side, "verdict": verdict}


def pairs(count):
    """No other judgments name as many coins, so these take the most memory to decide on."""
    return [judgment(2 * n, 2 * n + 1, "different") for n in range(count)]


def line(count):
    """These lead from coin 0 to coin `count`."""
    return [judgment(n, n + 1) for n in range(count)]


def short_line(count):
    """A line with short names."""
    return [{"a": f"c{n}", "b": f"c{n + 1}", "side": "front", "verdict": "same"} for n in range(count)]


def tray(judgments):
    return {"title": "Tray", "judgments": judgments}


def open_study():
    return "/studies/" + call("/studies", {"title": "Carnuntum"}, 201)["id"]


def upload(study, judgments):
    """Returns the path of each batch."""
    parts = [judgments[at : at + BATCH] for at in range(0, len(judgments), BATCH)]
    return [f"{study}/batches/" + call(f"{study}/batches", tray(it), 201)["id"] for it in parts]


def add_accepted(study, judgments):
    batches = upload(study, judgments)
    for batch in batches:
        call(f"{batch}/accept", {})
    return batches


def accepted_study(judgments):
    """Returns the path of a new study, and of each of its batches."""
    study = open_study()
    return study, add_accepted(study, judgments)


def places(batch, indexes):
    return [{"batch": batch.split("/")[-1], "index": index} for index in indexes]


def decide(path, **body):
    preview, done = call(f"{path}/preview", body), call(path, body)
    assert preview["changes"] == done["changes"]
    return done["changes"]
