#!/usr/bin/env python3
"""Decides under a new key after using more of them than the server library allows by default.

This takes about two minutes: stet build && slow/many_keys.py tmp/main
"""
import os
import sys
import tempfile
from concurrent.futures import ThreadPoolExecutor
from pathlib import Path

sys.dont_write_bytecode = True
sys.path.append(str(Path(__file__).parent.parent / "test"))
from client import call, log_in, open_study, send, short_line, start, upload

KEYS, SENDERS = 101_000, 24
PORT = os.environ.get("PORT", "8093")
os.environ.update(PROGRAM=sys.argv[1], PORT=PORT, URL=f"http://127.0.0.1:{PORT}")


def use_key(number):
    return send("/studies", {"title": "Carnuntum"}, f"key-{number}")[0]


with tempfile.TemporaryDirectory() as folder:
    server = start(STET_MEMORY="1G", DATA=folder)
    try:
        log_in()
        [batch] = upload(open_study(), short_line(100))
        with ThreadPoolExecutor(SENDERS) as pool:
            assert set(pool.map(use_key, range(KEYS))) == {201}
        assert call(f"{batch}/accept", {}, key="last") == call(f"{batch}/accept", {}, key="last")
    finally:
        server.kill()
        server.wait()
