#!/usr/bin/env python3
"""Retracts and restores in full studies, and finds their suspects, on the built server with 1 GB."""
import sys
import time

sys.dont_write_bytecode = True
from client import call, log_in, server
from studies import (
    BATCH, LISTED, LONGEST, STUDY, accepted_study, coin, decide, judgment, line, open_study, pairs, places,
    upload,
)


def most_retracted(judgments):
    study, batches = accepted_study(judgments[:-1])
    [small] = upload(study, judgments[-1:])
    for first, path in enumerate([f"{small}/accept", f"{study}/retract"]):
        indexes = range(first, BATCH, STUDY // LISTED)
        retract = [it for batch in batches for it in places(batch, indexes)]
        assert len(retract) == LISTED and decide(path, retract=retract, reason=LONGEST)
    listed = call(f"{study}/batches")["batches"]
    assert sum(len(it["retracted"]) for it in listed) == 2 * LISTED
    assert call(batches[0])["judgments"][1]["retracted"]["reason"] == LONGEST
    assert decide(f"{study}/restore", restore=retract)
    assert sum(len(it["retracted"]) for it in call(f"{study}/batches")["batches"]) == LISTED


def longest_refusal():
    last = STUDY - 1
    study, batches = accepted_study(line(last))
    [denial] = upload(study, [judgment(0, last, "different")])
    links = places(batches[0], range(LISTED))
    call(f"{denial}/accept", {"retract": links})
    found = call(f"{study}/restore", {"restore": links}, 409)["contradictions"]
    assert (found["total"], len(found["items"][0]["chain"])) == (1, last)
    assert call(f"{study}/restore/preview", {"restore": links})["contradictions"] == found


def suspects_in_time(study, query=""):
    began = time.monotonic()
    found = call(f"{study}/contradictions{query}")["contradictions"]
    assert time.monotonic() - began < 10
    cited = [{key: it["judgment"][key] for key in ["batch", "index"]} for it in found["suspects"]]
    return found, cited, [it["clears"] for it in found["suspects"]]


def most_suspects():
    half = STUDY // 2
    study, batches = accepted_study(line(half))
    upload(study, [judgment(0, n + 1, "different") for n in range(half)])
    found, cited, clears = suspects_in_time(study)
    assert found["total"] == half
    assert cited == places(batches[0], range(20)) and clears == [half - n for n in range(20)]
    assert suspects_in_time(study, f"?from={found['next']}")[1:] == (cited, clears)
    assert decide(f"{study}/retract", retract=cited[:1])["removed_coins"] == [coin(0)]
    assert suspects_in_time(study)[0] == {"total": 0, "items": [], "suspects": []}


def farthest_meetings():
    """Two long arms begin at the first coin, and each contradiction goes from one tip to the other."""
    study, half = open_study(), STUDY // 2
    upload(study, [judgment(max(n - 1, 0), n + 1) for n in range(half)])
    upload(study, [judgment(half - 1, half, "different")] * half)
    assert suspects_in_time(study)[2] == [half] * 20


with server():
    log_in()
    most_retracted(pairs(STUDY))
    most_retracted([judgment(n, n + 1, side=["front", "back"][n % 2]) for n in range(STUDY)])
    most_suspects()
    farthest_meetings()
    longest_refusal()
