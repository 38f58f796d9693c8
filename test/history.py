#!/usr/bin/env python3
"""Reads back batches with long histories from the built server with 1 GB."""
import sys

sys.dont_write_bytecode = True
from client import accepted_study, call, log_in, named, pages, start

PAGE, REASON = 10_000, "🪙" * 200


def entries(page):
    """Gives each earlier retraction as its judgment's index, its revision and its restoration's."""
    return [
        (judgment["index"], it["revision"], it["restored"]["revision"])
        for judgment in page["judgments"]
        for it in judgment.get("earlier_retractions", [])
    ]


def retract_and_restore(study, listed):
    retracted = call(f"{study}/retract", {"retract": listed, "reason": REASON})
    return retracted["revision"], call(f"{study}/restore", {"restore": listed})["revision"]


def same_pairs(count):
    return [{"a": f"a{n}", "b": f"b{n}", "side": "front", "verdict": "same"} for n in range(count)]


def many_rounds():
    study, [batch] = accepted_study(same_pairs(1_000))
    for done in range(1, 131):
        retract_and_restore(study, named(batch, range(1_000)))
        if done == 10:
            page = call(batch)
            assert len(entries(page)) == PAGE and "next" not in page

    shown = []
    for page in pages(batch):
        assert len(page["judgments"]) == 1_000
        assert shown or "earlier_retractions" not in page["judgments"][77]
        shown.append(entries(page))
    assert [len(it) for it in shown] == [PAGE] * 13
    assert shown[0][-1] == (76, 240, 241) and shown[1][0] == (76, 242, 243)
    assert sum(shown, []) == [(index, 2 * n, 2 * n + 1) for index in range(1_000) for n in range(1, 131)]


server = start(STET_MEMORY="1G")
try:
    log_in()
    many_rounds()
finally:
    server.kill()
