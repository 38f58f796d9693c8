"""Helpers for the scripts that send full studies, with the longest names, to the built server."""
import json
import os
import subprocess
import time
import urllib.error
import urllib.request

BATCH, STUDY = 10_000, 100_000
LOGIN = {"name": "clara", "password": "a long password"}
token = ""


def give_way():
    """Scripts run side by side, so those that time nothing leave the cores to those with a crowd."""
    os.nice(5)


def start(**settings):
    settings.update(CURATOR_NAME=LOGIN["name"], CURATOR_PASSWORD=LOGIN["password"])
    started = subprocess.Popen(
        [os.environ["PROGRAM"]], env={**os.environ, **settings}, stdout=subprocess.PIPE
    )
    assert started.stdout.readline(), "the server didn't start"
    return started


def restart(server, **settings):
    server.kill()
    server.wait()
    return start(**settings)


def send(path, body=None, key=None, by=None):
    """Returns the reply's status and bytes. `by` is the token of a member other than the curator."""
    headers = {"content-type": "application/json"}
    if token:
        headers["authorization"] = f"Bearer {by or token}"
    if key:
        headers["idempotency-key"] = key
    data = body if body is None or isinstance(body, bytes) else json.dumps(body).encode()
    try:
        reply = urllib.request.urlopen(urllib.request.Request(os.environ["URL"] + path, data, headers))
    except urllib.error.HTTPError as refusal:
        reply = refusal
    with reply:
        return reply.status, reply.read()


def call(path, body=None, status=200, key=None):
    began = time.monotonic()
    got, text = send(path, body, key)
    route = "/".join(part for part in path.split("/") if len(part) != 32)
    print(f"{time.monotonic() - began:5.2f} s {len(text):>10} bytes  {route}")
    assert got == status, (path, got, text[:300])
    return json.loads(text)


def log_in():
    global token
    token = call("/login", LOGIN)["token"]


def add_researcher(name):
    """Returns their token."""
    code = call("/members", {"name": name, "role": "researcher"}, 201)["code"]
    assert send("/join", {"code": code, "password": LOGIN["password"]})[0] == 204
    return call("/login", {**LOGIN, "name": name})["token"]


def coin(number):
    return f"{'Ö' * 29}{number:06}"


def judgment(a, b, verdict="same", side="front"):
    return {"a": coin(a), "b": coin(b), "side": side, "verdict": verdict}


def open_study():
    return "/studies/" + call("/studies", {"title": "Carnuntum"}, 201)["id"]


def upload(study, judgments):
    """Returns the path of each batch."""
    parts = [judgments[at : at + BATCH] for at in range(0, len(judgments), BATCH)]
    replies = [call(f"{study}/batches", {"title": "Tray", "judgments": it}, 201) for it in parts]
    return [f"{study}/batches/{reply['id']}" for reply in replies]


def accepted_study(judgments):
    """Returns the path of a new study, and of each of its batches."""
    study = open_study()
    batches = upload(study, judgments)
    for batch in batches:
        call(f"{batch}/accept", {})
    return study, batches


def pairs(count):
    """No other judgments name as many coins, so these take the most memory to decide on."""
    return [judgment(2 * n, 2 * n + 1, "different") for n in range(count)]


def short_line(count):
    return [{"a": f"c{n}", "b": f"c{n + 1}", "side": "front", "verdict": "same"} for n in range(count)]


def named(batch, indexes):
    return [{"batch": batch.split("/")[-1], "index": index} for index in indexes]


def pages(batch):
    page = call(batch)
    yield page
    while "next" in page:
        page = call(f"{batch}?from={page['next']}")
        yield page


def decide(path, **body):
    preview, done = call(f"{path}/preview", body), call(path, body)
    assert preview["changes"] == done["changes"]
    return done["changes"]
