#!/usr/bin/env python3
"""Runs a full study, with the longest names, through each route of the built server."""
import json
import os
import subprocess
import time
import urllib.error
import urllib.request
from concurrent.futures import ThreadPoolExecutor

BATCH, STUDY, CROWD = 10_000, 100_000, 12
LOGIN = {"name": "clara", "password": "a long password"}
token = ""


def start(**settings):
    settings.update(CURATOR_NAME=LOGIN["name"], CURATOR_PASSWORD=LOGIN["password"])
    started = subprocess.Popen(
        [os.environ["PROGRAM"]], env={**os.environ, **settings}, stdout=subprocess.PIPE
    )
    assert started.stdout.readline(), "the server didn't start"
    return started


def call(path, body=None, status=200):
    headers = {"content-type": "application/json"}
    if token:
        headers["authorization"] = f"Bearer {token}"
    data = None if body is None else json.dumps(body).encode()
    began = time.monotonic()
    try:
        reply = urllib.request.urlopen(urllib.request.Request(os.environ["URL"] + path, data, headers))
    except urllib.error.HTTPError as refusal:
        reply = refusal
    with reply:
        text = reply.read()
    route = "/".join(part for part in path.split("/") if len(part) != 32)
    print(f"{time.monotonic() - began:5.2f} s {len(text):>10} bytes  {route}")
    assert reply.status == status, (path, reply.status, text[:300])
    return json.loads(text)


def coin(number):
    return f"{'Ö' * 29}{number:06}"


def judgment(a, b, verdict="same", side="front"):
    return {"a": coin(a), "b": coin(b), "side": side, "verdict": verdict}


def open_study():
    return "/studies/" + call("/studies", {"title": "Carnuntum"}, 201)["id"]


def upload(study, judgments):
    """Returns the path of each batch."""
    parts = [judgments[at : at + BATCH] for at in range(0, len(judgments), BATCH)]
    replies = [call(f"{study}/batches", {"title": "Tray", "judgments": it}, 201) for it in parts]
    return [f"{study}/batches/{reply['id']}" for reply in replies]


def decide(path):
    preview, done = call(f"{path}/preview", {}), call(path, {})
    assert preview["changes"] == done["changes"]
    return done["changes"]


def longest_chains():
    study, last = open_study(), STUDY - BATCH
    line = upload(study, [judgment(n, n + 1) for n in range(last)])
    for batch in line:
        call(f"{batch}/accept", {})
    [denials] = upload(study, [judgment(n, last - n, "different") for n in range(BATCH)])
    refused = call(f"{study}/batches", {"title": "More", "judgments": [judgment(0, 1)]}, 409)
    assert refused["error"] == "study_full"

    found = call(f"{denials}/accept", {}, 409)["contradictions"]
    assert (found["total"], found["next"], len(found["items"][0]["chain"])) == (BATCH, 1, last)
    found = call(f"{study}/contradictions?from={BATCH - 1}")["contradictions"]
    assert "next" not in found and len(found["items"][0]["chain"]) == last - 2 * (BATCH - 1)
    assert call(f"{denials}/accept/preview", {"leave_out": list(range(BATCH))})["changes"]
    assert decide(f"{line[4]}/withdraw")["after"]["front_dies"] == 2
    assert decide(f"{denials}/accept")["after"]["front_dies"] == 2


def widest_searches():
    study, last = open_study(), STUDY - BATCH
    for batch in upload(study, [judgment(0, n + 1) for n in range(last)]):
        call(f"{batch}/accept", {})
    [denials] = upload(study, [judgment(last - n, n + 1, "different") for n in range(BATCH)])
    found = call(f"{study}/contradictions")["contradictions"]
    assert found["total"] == BATCH and [len(it["chain"]) for it in found["items"]] == [2] * 50
    assert call(f"{denials}/accept", {}, 409)["contradictions"] == found


def most_coins():
    study = open_study()
    batches = upload(study, [judgment(2 * n, 2 * n + 1, "different") for n in range(STUDY)])
    for batch in batches[:-1]:
        call(f"{batch}/accept", {})
    assert len(decide(f"{batches[-1]}/accept")["added_chains"]) == 2 * BATCH
    assert len(call(batches[0])["judgments"]) == BATCH
    assert len(call(f"{study}/batches")["batches"]) == STUDY // BATCH
    assert call(f"{study}/chains")["next"] == 1_000
    assert "next" not in call(f"{study}/dies/back?from={2 * STUDY - 1_000}")
    too_many = [judgment(0, 1)] * (BATCH + 1)
    call(f"{open_study()}/batches", {"title": "Tray", "judgments": too_many}, 400)
    return study, batches


def crowd(batches):
    """These previews would fill the server's memory if they all ran at once."""
    with ThreadPoolExecutor(CROWD) as pool:
        previews = [pool.submit(call, f"{batches[0]}/withdraw/preview", {}) for _ in range(CROWD)]
        call(f"{batches[1]}/withdraw", {})
        assert all(len(it.result()["changes"]["removed_chains"]) == 2 * BATCH for it in previews)


def most_memory():
    """The last batch has one judgment, so the most chains are held both before and after it."""
    study = open_study()
    judgments = [judgment(2 * n, 2 * n + 1, "different") for n in range(STUDY)]
    *batches, large = upload(study, judgments[:-1])
    [small] = upload(study, judgments[-1:])
    for batch in batches:
        call(f"{batch}/accept", {})
    coins = [coin(n) for n in range(2 * (STUDY - BATCH), 2 * STUDY - 2)]
    assert decide(f"{large}/accept")["added_coins"] == coins
    after = decide(f"{small}/accept")["after"]
    assert (after["unjudged_fronts"], after["unjudged_backs"]) == (0, 2 * STUDY)
    assert decide(f"{large}/withdraw")["removed_coins"] == coins


server = start()
try:
    token = call("/login", LOGIN)["token"]
    longest_chains()
    widest_searches()
    full, its_batches = most_coins()

    server.kill()
    server.wait()
    server = start(STET_MEMORY="1G")
    assert call(full)["counts"]["coins"] == 2 * STUDY
    crowd(its_batches)
    most_memory()
    server.terminate()
    assert server.wait(30) == 0
finally:
    server.kill()
