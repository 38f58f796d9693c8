#!/usr/bin/env python3
"""Recovers from a thief who has filled the server's memory with invitations.

This takes about three minutes: stet build && slow/flood.py tmp/main
"""
import sys
from multiprocessing import Pool
from pathlib import Path

sys.dont_write_bytecode = True
sys.path.append(str(Path(__file__).parent.parent / "test"))
from client import call, connect, invite, join, log_in, pages, run_by_hand, send, server, token_of

SENDERS, MOST = 24, 3_000_000


def invite_until_refused(thief, first):
    connection = connect()
    for number in range(first, MOST, SENDERS):
        body = {"name": f"{number:064}", "role": "researcher"}
        status, _ = send("/members", body, by=thief, connection=connection)
        if status != 201:
            return status


def joined_members():
    listed = (it for page in pages("/members?limit=1000") for it in page["members"])
    return {it["name"]: it["id"] for it in listed if not it["invited"]}


def main():
    with server(is_quiet=True):
        log_in()
        thief = token_of("clara")
        join(invite("second", "head_curator"), "second")
        spare = invite("spare", "head_curator")
        with Pool(SENDERS) as pool:
            refusals = pool.starmap(invite_until_refused, [(thief, at) for at in range(SENDERS)])
        assert set(refusals) == {507}, refusals

    with server("nora", is_quiet=True):
        log_in("nora")
        ids = joined_members()
        assert list(ids) == ["clara", "second", "nora"]
        for name in ["clara", "second"]:
            call(f"/members/{ids[name]}", status=204, method="DELETE")
        call("/studies", status=401, by=thief)
        join(spare, "spare", 403)


if __name__ == "__main__":
    with run_by_hand(port=8091):
        main()
