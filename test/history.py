#!/usr/bin/env python3
"""Reads back batches with long histories from the built server with 1 GB."""
import random
import sys

sys.dont_write_bytecode = True
from client import call, give_way, log_in, pages, server
from studies import BATCH, LISTED, LONGEST, accepted_study, add_accepted, judgment, places

PAGE = 10_000


def entries(page):
    """Gives each earlier retraction as its judgment's index, its revision and its restoration's."""
    return [
        (judgment["index"], it["revision"], it["restored"]["revision"])
        for judgment in page["judgments"]
        for it in judgment.get("earlier_retractions", [])
    ]


def retract_and_restore(study, listed):
    retracted = call(f"{study}/retract", {"retract": listed, "reason": LONGEST})
    return retracted["revision"], call(f"{study}/restore", {"restore": listed})["revision"]


def same_pairs(count):
    return [{"a": f"a{n}", "b": f"b{n}", "side": "front", "verdict": "same"} for n in range(count)]


def many_rounds():
    study, [batch] = accepted_study(same_pairs(1_000))
    for done in range(1, 131):
        retract_and_restore(study, places(batch, range(1_000)))
        if done == 10:
            page = call(batch)
            assert len(entries(page)) == PAGE and "next" not in page

    shown = []
    for page in pages(batch):
        assert len(page["judgments"]) == 1_000
        assert shown or "earlier_retractions" not in page["judgments"][77]
        shown.append(entries(page))
    assert [len(it) for it in shown] == [PAGE] * 13
    assert shown[0][-1] == (76, 240, 241) and shown[1][0] == (76, 242, 243)
    assert sum(shown, []) == [(index, 2 * n, 2 * n + 1) for index in range(1_000) for n in range(1, 131)]


def largest_page(rounds):
    """Each judgment of a full batch ends up retracted, so every page has all of those reasons too."""
    study, [batch] = accepted_study([judgment(0, 1)] * BATCH)
    for _ in range(rounds):
        retract_and_restore(study, places(batch, range(LISTED)))
    for first in range(0, BATCH, LISTED):
        call(f"{study}/retract", {"retract": places(batch, range(first, first + LISTED)), "reason": LONGEST})
    last = [it for page in pages(batch) for it in entries(page) if it[0] == LISTED - 1]
    assert last == [(LISTED - 1, 2 * n + 2, 2 * n + 3) for n in range(rounds)]


def check_pages(batch, expected):
    """Each page but the last is full, and only the entries differ from one to the next."""
    shown, rests = [], []
    for page in pages(batch):
        shown.append(entries(page))
        assert all(it.pop("earlier_retractions", None) != [] for it in page["judgments"])
        rests.append((page["batch"], page["judgments"]))
    assert len(shown) == max(1, -(-len(expected) // PAGE)), (len(shown), len(expected))
    assert all(it == expected[at * PAGE : (at + 1) * PAGE] for at, it in enumerate(shown))
    assert all(it == rests[0] for it in rests)


def drawn_history(draw, total):
    """The batch in the middle gets `total` entries, and its neighbors get some that it mustn't show."""
    size = draw.choice([40, 300, 2_000])
    study, batches = accepted_study(same_pairs(5))
    for count in [size, 5]:
        batches += add_accepted(study, same_pairs(count))
    neighbors, batch, expected = places(batches[0], [4]) + places(batches[2], [0]), batches[1], []
    while len(expected) < total:
        indexes = draw.sample(range(size), min(draw.randint(1, size), 998, total - len(expected)))
        revisions = retract_and_restore(study, places(batch, indexes) + neighbors)
        expected += [(index, *revisions) for index in indexes]
    call(f"{study}/retract", {"retract": places(batch, draw.sample(range(size), 10))})
    if draw.random() < 0.5:
        call(f"{batch}/withdraw", {})
    check_pages(batch, sorted(expected))


give_way()
with server():
    log_in()
    draw = random.Random(1)
    for total in [0, PAGE - 1, PAGE, PAGE + 1, 2 * PAGE, *draw.sample(range(4 * PAGE), 3)]:
        drawn_history(draw, total)
    many_rounds()
    largest_page(50)
