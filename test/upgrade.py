#!/usr/bin/env python3
"""Starts the built server on data that earlier releases wrote.

before-chief is from before it had a chief, or refused blank titles. In that data, the settings added
otto and then clara. She invited hans as a head curator, who joined, and she opened a study titled
"   " with a batch titled "a\\nb".

In before-restoring, clara accepted A=B and B=C, and retracted the second with the reason "Worn". Its
batch.json is how that release showed the batch.

before-disk is from when all of the tables were in memory. It has a batch.json too, for A=B and B=C
after both were twice retracted and restored.
"""
import http.client
import json
import os
import subprocess
import tarfile
from contextlib import contextmanager
from pathlib import Path


@contextmanager
def server(folder, name, fixture="before-chief"):
    if not os.path.exists(folder):
        with tarfile.open(Path(__file__).parent / f"fixtures/{fixture}.tar.gz") as archive:
            archive.extractall(folder)
    settings = {"DATA": f"{folder}/data", "CURATOR_NAME": name, "CURATOR_PASSWORD": f"{name} password"}
    started = subprocess.Popen(
        [os.environ["PROGRAM"]], env={**os.environ, **settings}, stdout=subprocess.PIPE
    )
    try:
        assert started.stdout.readline(), "the server didn't start"
        yield
    finally:
        started.kill()
        started.wait()


def call(token, method, path, body=None, status=200):
    headers = {"content-type": "application/json"}
    if token:
        headers["authorization"] = f"Bearer {token}"
    connection = http.client.HTTPConnection("127.0.0.1", int(os.environ["PORT"]))
    connection.request(method, path, None if body is None else json.dumps(body), headers)
    reply = connection.getresponse()
    text = reply.read()
    assert reply.status == status, (method, path, reply.status, text)
    return text and json.loads(text)


def log_in(name, status=200):
    login = {"name": name, "password": f"{name} password"}
    return call("", "POST", "/login", login, status).get("token")


def members(token):
    return {member["name"]: member for member in call(token, "GET", "/members")["members"]}


def shut_out(caller, name, status):
    token = log_in(caller)
    call(token, "DELETE", f"/members/{members(token)[name]['id']}", status=status)


def old_titles_work(token):
    [study] = call(token, "GET", "/studies")["studies"]
    batches = f"/studies/{study['id']}/batches"
    [old] = call(token, "GET", batches)["batches"]
    assert (study["title"], old["title"]) == ("   ", "a\nb")
    assert old["retracted"] == []

    judgment = {"a": "B", "b": "C", "side": "front", "verdict": "same"}
    new = call(token, "POST", batches, {"title": "Tray 1", "judgments": [judgment]}, 201)
    for batch, decision in [(new, "accept"), (old, "accept"), (old, "withdraw")]:
        call(token, "POST", f"{batches}/{batch['id']}/{decision}", {})


def old_retraction_is_restored(token, shown_before):
    study = "/studies/" + call(token, "GET", "/studies")["studies"][0]["id"]
    batch = shown_before["batch"]["id"]
    assert call(token, "GET", f"{study}/batches/{batch}") == shown_before

    done = call(token, "POST", f"{study}/restore", {"restore": [{"batch": batch, "index": 1}]})
    assert (done["revision"], done["changes"]["added_coins"]) == (3, ["C"])
    [entry] = call(token, "GET", f"{study}/batches/{batch}")["judgments"][1]["earlier_retractions"]
    assert entry.pop("restored")["revision"] == 3
    assert entry == shown_before["judgments"][1]["retracted"]
    assert (entry["revision"], entry["reason"]) == (2, "Worn")


for known in ["", "otto", "clara", "hans"]:
    with server(f"with-{known}", known):
        for caller in ["otto", "clara", "hans"]:
            shut_out(caller, "clara", 403)
        shut_out("otto", "hans", 403)
        shut_out("hans", "otto", 403)
        shut_out("clara", "otto", 204)
        shut_out("clara", "hans", 204)

with server("recovered", "nora"):
    old_titles_work(log_in("clara"))
    shut_out("clara", "nora", 403)
    shut_out("clara", "hans", 403)
    assert [member["role"] for member in members(log_in("nora")).values()] == [2] * 4
    shut_out("nora", "clara", 204)

with server("recovered", "clara"):
    log_in("clara", 403)

with server("recovered", "hans"):
    shut_out("hans", "nora", 403)
    shut_out("nora", "hans", 204)

with server("retracted", "clara", "before-restoring"):
    old_retraction_is_restored(log_in("clara"), json.loads(Path("retracted/batch.json").read_text()))

# The first start moves the history to the disk, and the second finds it there.
for _ in range(2):
    with server("moved", "clara", "before-disk"):
        token, shown_before = log_in("clara"), json.loads(Path("moved/batch.json").read_text())
        [study] = call(token, "GET", "/studies")["studies"]
        assert call(token, "GET", f"/studies/{study['id']}/batches/{shown_before['batch']['id']}") == shown_before
