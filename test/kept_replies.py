#!/usr/bin/env python3
"""Sends writes of every kind under keys, until their replies would fill the memory twice over.

Each has to go through, and each repeat has to get the first reply, whenever it comes.
"""
import hashlib
import json
import random
import sys

sys.dont_write_bytecode = True
from client import give_way, log_in, send, server
from studies import BATCH, accepted_study, places, short_line, tray

MEGABYTES = 256
draw, sent = random.Random(1), []


def write(path, body):
    request = (path, body, f"key-{len(sent)}")
    status, text = send(*request)
    assert status in (200, 201) and len(text) <= 1 << 20, (path, status, len(text), text[:300])
    sent.append((request, status, len(text), hashlib.sha256(text).digest()))
    repeat(*draw.choice(sent))
    return json.loads(text)


def repeat(request, status, size, digest):
    got, text = send(*request)
    assert (got, hashlib.sha256(text).digest()) == (status, digest), (request[2], size, got, text[:300])


def some_writes(study):
    """Each decision's reply has the study's whole line of coins, as it was and as it is."""
    write("/studies", {"title": "Carnuntum"})
    link = {"a": "c0", "b": f"new {len(sent)}", "side": "front", "verdict": "same"}
    batch = f"{study}/batches/" + write(f"{study}/batches", tray([link]))["id"]
    write(f"{batch}/accept", {})
    for _ in range(draw.randrange(3)):
        write(f"{study}/retract", {"retract": places(batch, [0])})
        write(f"{study}/restore", {"restore": places(batch, [0])})
    write(f"{batch}/withdraw", {})


give_way()
with server(memory=f"{MEGABYTES}M"):
    log_in()
    studies = [accepted_study(short_line(size))[0] for size in [1, 30, 1_000, BATCH // 2, BATCH]]
    while sum(size for _, _, size, _ in sent) < 2 * MEGABYTES << 20:
        some_writes(draw.choice(studies))

with server(memory=f"{MEGABYTES}M"):
    for it in sent:
        repeat(*it)
