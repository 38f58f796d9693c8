#!/usr/bin/env python3
"""Decides under a new key after using more of them than the server library allows by default.

This takes about two minutes: stet build && slow/no_key_limit.py tmp/main
"""
import sys
from concurrent.futures import ThreadPoolExecutor
from pathlib import Path

sys.dont_write_bytecode = True
sys.path.append(str(Path(__file__).parent.parent / "test"))
from client import call, log_in, run_by_hand, send, server
from studies import open_study, short_line, upload

KEYS, SENDERS = 101_000, 24


def use_key(number):
    return send("/studies", {"title": "Carnuntum"}, f"key-{number}")[0]


# The server would log a line for each request.
with run_by_hand(port=8093), server(is_quiet=True):
    log_in()
    [batch] = upload(open_study(), short_line(100))
    with ThreadPoolExecutor(SENDERS) as pool:
        assert set(pool.map(use_key, range(KEYS))) == {201}
    assert call(f"{batch}/accept", {}, key="last") == call(f"{batch}/accept", {}, key="last")
