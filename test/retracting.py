#!/usr/bin/env python3
"""Retracts and restores in full studies, and finds their suspects, on the built server with 1 GB."""
import sys
import time

sys.dont_write_bytecode = True
from client import BATCH, STUDY, call, coin, decide, judgment, log_in, named, open_study, pages, start, upload

RETRACT, REASON = 1_000, "🪙" * 200


def most_retracted(judgments):
    study = open_study()
    batches = upload(study, judgments[:-1])
    [small] = upload(study, judgments[-1:])
    for batch in batches:
        call(f"{batch}/accept", {})
    for first, path in enumerate([f"{small}/accept", f"{study}/retract"]):
        indexes = range(first, BATCH, STUDY // RETRACT)
        retract = [it for batch in batches for it in named(batch, indexes)]
        assert len(retract) == RETRACT and decide(path, retract=retract, reason=REASON)
    listed = call(f"{study}/batches")["batches"]
    assert sum(len(it["retracted"]) for it in listed) == 2 * RETRACT
    assert call(batches[0])["judgments"][1]["retracted"]["reason"] == REASON
    assert decide(f"{study}/restore", restore=retract)
    assert sum(len(it["retracted"]) for it in call(f"{study}/batches")["batches"]) == RETRACT


def longest_refusal():
    study, last = open_study(), STUDY - 1
    line = upload(study, [judgment(n, n + 1) for n in range(last)])
    for batch in line:
        call(f"{batch}/accept", {})
    [denial] = upload(study, [judgment(0, last, "different")])
    links = named(line[0], range(RETRACT))
    call(f"{denial}/accept", {"retract": links})
    found = call(f"{study}/restore", {"restore": links}, 409)["contradictions"]
    assert (found["total"], len(found["items"][0]["chain"])) == (1, last)
    assert call(f"{study}/restore/preview", {"restore": links})["contradictions"] == found


def long_history(rounds):
    study = open_study()
    [batch] = upload(study, [judgment(0, 1)] * BATCH)
    call(f"{batch}/accept", {})
    listed = named(batch, range(RETRACT))
    for _ in range(rounds):
        call(f"{study}/retract", {"retract": listed, "reason": REASON})
        call(f"{study}/restore", {"restore": listed})
    for first in range(0, BATCH, RETRACT):
        call(f"{study}/retract", {"retract": named(batch, range(first, first + RETRACT)), "reason": REASON})
    lists = [page["judgments"][RETRACT - 1].get("earlier_retractions", []) for page in pages(batch)]
    earlier = sum(lists, [])
    revisions = [(it["revision"], it["restored"]["revision"]) for it in earlier]
    assert revisions == [(2 * n + 2, 2 * n + 3) for n in range(rounds)]


def suspects_in_time(study, query=""):
    began = time.monotonic()
    found = call(f"{study}/contradictions{query}")["contradictions"]
    assert time.monotonic() - began < 10
    cited = [{key: it["judgment"][key] for key in ["batch", "index"]} for it in found["suspects"]]
    return found, cited, [it["clears"] for it in found["suspects"]]


def most_suspects():
    study, half = open_study(), STUDY // 2
    line = upload(study, [judgment(n, n + 1) for n in range(half)])
    for batch in line:
        call(f"{batch}/accept", {})
    upload(study, [judgment(0, n + 1, "different") for n in range(half)])
    found, cited, clears = suspects_in_time(study)
    assert found["total"] == half
    assert cited == named(line[0], range(20)) and clears == [half - n for n in range(20)]
    assert suspects_in_time(study, f"?from={found['next']}")[1:] == (cited, clears)
    assert decide(f"{study}/retract", retract=cited[:1])["removed_coins"] == [coin(0)]
    assert suspects_in_time(study)[0] == {"total": 0, "items": [], "suspects": []}


def farthest_meetings():
    """Two long arms begin at the first coin, and each contradiction goes from one tip to the other."""
    study, half = open_study(), STUDY // 2
    upload(study, [judgment(max(n - 1, 0), n + 1) for n in range(half)])
    upload(study, [judgment(half - 1, half, "different")] * half)
    assert suspects_in_time(study)[2] == [half] * 20


server = start(STET_MEMORY="1G")
try:
    log_in()
    most_retracted([judgment(2 * n, 2 * n + 1, "different") for n in range(STUDY)])
    most_retracted([judgment(n, n + 1, side=["front", "back"][n % 2]) for n in range(STUDY)])
    most_suspects()
    farthest_meetings()
    longest_refusal()
    long_history(50)
finally:
    server.kill()
