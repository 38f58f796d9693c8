#!/usr/bin/env python3
"""Reads back batches with long histories from the built server with 1 GB."""
import random
import sys

sys.dont_write_bytecode = True
from client import accepted_study, call, give_way, log_in, named, pages, start, upload

PAGE, REASON = 10_000, "🪙" * 200


def entries(page):
    """Gives each earlier retraction as its judgment's index, its revision and its restoration's."""
    return [
        (judgment["index"], it["revision"], it["restored"]["revision"])
        for judgment in page["judgments"]
        for it in judgment.get("earlier_retractions", [])
    ]


def retract_and_restore(study, listed):
    retracted = call(f"{study}/retract", {"retract": listed, "reason": REASON})
    return retracted["revision"], call(f"{study}/restore", {"restore": listed})["revision"]


def same_pairs(count):
    return [{"a": f"a{n}", "b": f"b{n}", "side": "front", "verdict": "same"} for n in range(count)]


def many_rounds():
    study, [batch] = accepted_study(same_pairs(1_000))
    for done in range(1, 131):
        retract_and_restore(study, named(batch, range(1_000)))
        if done == 10:
            page = call(batch)
            assert len(entries(page)) == PAGE and "next" not in page

    shown = []
    for page in pages(batch):
        assert len(page["judgments"]) == 1_000
        assert shown or "earlier_retractions" not in page["judgments"][77]
        shown.append(entries(page))
    assert [len(it) for it in shown] == [PAGE] * 13
    assert shown[0][-1] == (76, 240, 241) and shown[1][0] == (76, 242, 243)
    assert sum(shown, []) == [(index, 2 * n, 2 * n + 1) for index in range(1_000) for n in range(1, 131)]


def check_pages(batch, expected):
    """Each page but the last is full, and only the entries differ from one to the next."""
    shown, rests = [], []
    for page in pages(batch):
        shown.append(entries(page))
        assert all(it.pop("earlier_retractions", None) != [] for it in page["judgments"])
        rests.append((page["batch"], page["judgments"]))
    assert len(shown) == max(1, -(-len(expected) // PAGE)), (len(shown), len(expected))
    assert all(it == expected[at * PAGE : (at + 1) * PAGE] for at, it in enumerate(shown))
    assert all(it == rests[0] for it in rests)


def drawn_history(draw, total):
    """The batch in the middle gets `total` entries, and its neighbors get some that it mustn't show."""
    size = draw.choice([40, 300, 2_000])
    study, batches = accepted_study(same_pairs(5))
    for count in [size, 5]:
        batches += upload(study, same_pairs(count))
        call(f"{batches[-1]}/accept", {})
    neighbors, batch, expected = named(batches[0], [4]) + named(batches[2], [0]), batches[1], []
    while len(expected) < total:
        indexes = draw.sample(range(size), min(draw.randint(1, size), 998, total - len(expected)))
        revisions = retract_and_restore(study, named(batch, indexes) + neighbors)
        expected += [(index, *revisions) for index in indexes]
    call(f"{study}/retract", {"retract": named(batch, draw.sample(range(size), 10))})
    if draw.random() < 0.5:
        call(f"{batch}/withdraw", {})
    check_pages(batch, sorted(expected))


give_way()
server = start(STET_MEMORY="1G")
try:
    log_in()
    draw = random.Random(1)
    for total in [0, PAGE - 1, PAGE, PAGE + 1, 2 * PAGE, *draw.sample(range(4 * PAGE), 3)]:
        drawn_history(draw, total)
    many_rounds()
finally:
    server.kill()
