#!/usr/bin/env python3
"""Fills the built server with uploads of drawn shapes, and then asks the most of it, with 1 GB.

However the memory was filled, and whatever researchers send meanwhile, a curator can read, preview
and decide on the largest study, and a repeat gets its first reply.
"""
import json
import random
import sys
import threading
from concurrent.futures import ThreadPoolExecutor

sys.dont_write_bytecode = True
from client import add_researcher, call, log_in, send, server
from studies import BATCH, LISTED, LONGEST, STUDY, accepted_study, open_study, pairs, places, tray

SENDERS, UPLOADERS, READERS = 8, 24, 2


def drawn_tray(draw):
    size, length = draw.choice([1, 9, 130, 2_049, BATCH]), draw.choice([1, 17, 33, 49, 64])
    judged = {"a": "a" * length, "b": "b" * length, "side": "back", "verdict": "same"}
    return {"title": draw.choice(["T", LONGEST]), "judgments": [judged] * size}


def upload_until_refused(rita, seed):
    draw, study = random.Random(seed), open_study()
    while True:
        status, text = send(f"{study}/batches", drawn_tray(draw), by=rita)
        if status == 409:
            study = open_study()
        elif status != 201:
            assert status == 507, (status, text)
            return


def keep_sending(rita, path, body, status, done):
    while not done.is_set():
        got, text = send(path, body, by=rita)
        assert got == status, (path, got, text[:300])


def decide_in_a_crowd(rita, study, batch, turn):
    done, listed = threading.Event(), places(batch, range(LISTED))
    largest = json.dumps(tray(pairs(BATCH))).encode().ljust(8 << 20)
    upload = (f"{open_study()}/batches", largest, 507)
    preview = (f"{study}/retract/preview", {"retract": places(batch, [BATCH - 1])}, 200)
    with ThreadPoolExecutor(UPLOADERS + READERS) as pool:
        crowd = [pool.submit(keep_sending, rita, *it, done) for it in [upload] * UPLOADERS + [preview] * READERS]
        try:
            for verb, rest in [("retract", {"reason": LONGEST}), ("restore", {})]:
                path, body, key = f"{study}/{verb}", {verb: listed, **rest}, f"{verb}-{turn}"
                assert call(study)["counts"] == call(f"{path}/preview", body)["changes"]["before"]
                assert call(path, body, key=key) == call(path, body, key=key)
        finally:
            done.set()
        for it in crowd:
            it.result()


def link(number):
    """The line changes sides at each link, and its names double in JSON."""
    a, b = ['"' * 58 + f"{it:06}" for it in [number, number + 1]]
    return {"a": a, "b": b, "side": ["front", "back"][number % 2], "verdict": "same"}


def largest_replies(line, batch):
    body = {"retract": places(batch, [1])}
    with ThreadPoolExecutor(READERS) as pool:
        statuses = list(pool.map(lambda _: send(f"{line}/retract/preview", body)[0], range(3 * READERS)))
    assert set(statuses) == {200}, statuses
    assert call(f"{line}/retract", body)["changes"]["after"]["chains"] == 2


with server():
    log_in()
    full, batches = accepted_study(pairs(STUDY))
    line, links = accepted_study([link(n) for n in range(STUDY)])
    rita = add_researcher("rita")
    with ThreadPoolExecutor(SENDERS) as pool:
        list(pool.map(upload_until_refused, [rita] * SENDERS, range(SENDERS)))

    decide_in_a_crowd(rita, full, batches[0], 1)

with server():
    decide_in_a_crowd(rita, full, batches[0], 2)
    largest_replies(line, links[0])
