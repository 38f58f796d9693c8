#!/usr/bin/env python3
"""Checks that hundreds of large decisions under idempotency keys don't lock a full study, with 1 GB."""
import sys

sys.dont_write_bytecode = True
from client import call, give_way, log_in, send, server
from studies import BATCH, STUDY, accepted_study, decide, open_study, pairs, places, short_line, upload

DECISIONS = 500


def large_decisions(study, line):
    """Returns how many of their repeats didn't get the first reply."""
    lost = 0
    for number in range(DECISIONS):
        verb = ["retract", "restore"][number % 2]
        request = (f"{study}/{verb}", {verb: places(line, [1])}, f"key-{number}")
        first = send(*request)
        assert first[0] == 200 and 960_000 < len(first[1]) < 970_000
        lost += send(*request) != first
    assert call(study)["revision"] == 1 + DECISIONS
    return lost


def coins_after_retracting(study, batch, index):
    return decide(f"{study}/retract", retract=places(batch, [index]))["after"]["coins"]


give_way()
with server():
    log_in()
    full, batches = accepted_study(pairs(STUDY))
    smaller, [line] = accepted_study(short_line(BATCH))
    lost = large_decisions(smaller, line)
    print(f"{lost} repeats didn't get their first reply")
    assert coins_after_retracting(full, batches[0], 0) == 199_998
    assert lost == 0

    [short] = upload(open_study(), short_line(100))
    first = call(f"{short}/accept", {}, key="short")
    assert call(f"{short}/accept", {}, key="short") == first

with server():
    assert coins_after_retracting(full, batches[0], 1) == 199_996
    assert call(f"{short}/accept", {}, key="short") == first
