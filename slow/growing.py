#!/usr/bin/env python3
"""Accepts 700 batches under idempotency keys in a study of nearly the largest size, with 1 GB.

This takes about eight minutes: stet build && slow/growing.py tmp/main
"""
import os
import sys
import tempfile
from pathlib import Path

sys.dont_write_bytecode = True
sys.path.append(str(Path(__file__).parent.parent / "test"))
from client import accepted_study, call, judgment, log_in, pairs, start, upload

PAIRS, LINE, ADDED = 97_000, 1_500, 700
PORT = os.environ.get("PORT", "8092")
os.environ.update(PROGRAM=sys.argv[1], PORT=PORT, URL=f"http://127.0.0.1:{PORT}")

with tempfile.TemporaryDirectory() as folder:
    server = start(STET_MEMORY="1G", DATA=folder)
    try:
        log_in()
        line = [judgment(n, n + 1) for n in range(2 * PAIRS, 2 * PAIRS + LINE + ADDED)]
        study, _ = accepted_study(pairs(PAIRS) + line[:LINE])
        for number, link in enumerate(line[LINE:]):
            [batch] = upload(study, [link])
            call(f"{batch}/accept", {}, key=f"key-{number}")
        assert call(study)["counts"]["coins"] == 196_201
    finally:
        server.kill()
        server.wait()
