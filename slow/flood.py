#!/usr/bin/env python3
"""Recovers from a thief who has filled the server's memory with invitations.

This takes about three minutes: stet build && slow/flood.py tmp/main
"""
import http.client
import json
import os
import subprocess
import sys
import tempfile
from multiprocessing import Pool

PORT, SENDERS, MOST = int(os.environ.get("PORT", 8091)), 24, 3_000_000


def start(data, name):
    settings = {"DATA": data, "PORT": str(PORT), "STET_MEMORY": "1G"}
    settings.update(CURATOR_NAME=name, CURATOR_PASSWORD=f"{name} password")
    started = subprocess.Popen(
        [sys.argv[1]], env={**os.environ, **settings}, stdout=subprocess.PIPE, stderr=subprocess.DEVNULL
    )
    assert started.stdout.readline(), "the server didn't start"
    return started


def send(connection, token, method, path, body):
    headers = {"content-type": "application/json"}
    if token:
        headers["authorization"] = f"Bearer {token}"
    connection.request(method, path, body and json.dumps(body), headers)
    reply = connection.getresponse()
    return reply.status, reply.read()


def call(token, method, path, body=None, status=200):
    got, text = send(http.client.HTTPConnection("127.0.0.1", PORT), token, method, path, body)
    assert got == status, (method, path, got, text[:300])
    return text and json.loads(text)


def log_in(name):
    return call("", "POST", "/login", {"name": name, "password": f"{name} password"})["token"]


def invite(token, name, role):
    return call(token, "POST", "/members", {"name": name, "role": role}, 201)


def join(invitation, name, status):
    call("", "POST", "/join", {"code": invitation["code"], "password": f"{name} password"}, status)


def invite_until_refused(token, first):
    connection = http.client.HTTPConnection("127.0.0.1", PORT)
    for number in range(first, MOST, SENDERS):
        body = {"name": f"{number:064}", "role": "researcher"}
        status, _ = send(connection, token, "POST", "/members", body)
        if status != 201:
            return status


def joined_members(token):
    ids, page = {}, {"next": ""}
    while "next" in page:
        page = call(token, "GET", f"/members?limit=1000&from={page['next']}")
        ids.update({it["name"]: it["id"] for it in page["members"] if not it["invited"]})
    return ids


def main(data):
    server = start(data, "clara")
    try:
        thief = log_in("clara")
        join(invite(thief, "second", "head_curator"), "second", 204)
        spare = invite(thief, "spare", "head_curator")
        with Pool(SENDERS) as pool:
            refusals = pool.starmap(invite_until_refused, [(thief, at) for at in range(SENDERS)])
        assert set(refusals) == {507}, refusals

        server.kill()
        server.wait()
        server = start(data, "nora")
        nora = log_in("nora")
        ids = joined_members(nora)
        assert list(ids) == ["clara", "second", "nora"]
        for name in ["clara", "second"]:
            call(nora, "DELETE", f"/members/{ids[name]}", status=204)
        call(thief, "GET", "/studies", status=401)
        join(spare, "spare", 403)
    finally:
        server.kill()
        server.wait()


if __name__ == "__main__":
    with tempfile.TemporaryDirectory() as folder:
        main(folder)
