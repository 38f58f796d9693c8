#!/usr/bin/env python3
"""Accepts 700 batches under idempotency keys in a study of nearly the largest size, with 1 GB.

This takes about eight minutes: stet build && slow/growing.py tmp/main
"""
import sys
from pathlib import Path

sys.dont_write_bytecode = True
sys.path.append(str(Path(__file__).parent.parent / "test"))
from client import call, log_in, run_by_hand, server
from studies import accepted_study, judgment, pairs, upload

PAIRS, LINE, ADDED = 97_000, 1_500, 700

with run_by_hand(port=8092), server():
    log_in()
    line = [judgment(n, n + 1) for n in range(2 * PAIRS, 2 * PAIRS + LINE + ADDED)]
    study, _ = accepted_study(pairs(PAIRS) + line[:LINE])
    for number, link in enumerate(line[LINE:]):
        [batch] = upload(study, [link])
        call(f"{batch}/accept", {}, key=f"key-{number}")
    assert call(study)["counts"]["coins"] == 196_201
