"""Helpers for the scripts that send full studies, with the longest names, to the built server."""
import json
import os
import subprocess
import time
import urllib.error
import urllib.request

BATCH, STUDY = 10_000, 100_000
LOGIN = {"name": "clara", "password": "a long password"}
token = ""


def start(**settings):
    settings.update(CURATOR_NAME=LOGIN["name"], CURATOR_PASSWORD=LOGIN["password"])
    started = subprocess.Popen(
        [os.environ["PROGRAM"]], env={**os.environ, **settings}, stdout=subprocess.PIPE
    )
    assert started.stdout.readline(), "the server didn't start"
    return started


def call(path, body=None, status=200):
    headers = {"content-type": "application/json"}
    if token:
        headers["authorization"] = f"Bearer {token}"
    data = None if body is None else json.dumps(body).encode()
    began = time.monotonic()
    try:
        reply = urllib.request.urlopen(urllib.request.Request(os.environ["URL"] + path, data, headers))
    except urllib.error.HTTPError as refusal:
        reply = refusal
    with reply:
        text = reply.read()
    route = "/".join(part for part in path.split("/") if len(part) != 32)
    print(f"{time.monotonic() - began:5.2f} s {len(text):>10} bytes  {route}")
    assert reply.status == status, (path, reply.status, text[:300])
    return json.loads(text)


def log_in():
    global token
    token = call("/login", LOGIN)["token"]


def coin(number):
    return f"{'Ö' * 29}{number:06}"


def judgment(a, b, verdict="same", side="front"):
    return {"a": coin(a), "b": coin(b), "side": side, "verdict": verdict}


def open_study():
    return "/studies/" + call("/studies", {"title": "Carnuntum"}, 201)["id"]


def upload(study, judgments):
    """Returns the path of each batch."""
    parts = [judgments[at : at + BATCH] for at in range(0, len(judgments), BATCH)]
    replies = [call(f"{study}/batches", {"title": "Tray", "judgments": it}, 201) for it in parts]
    return [f"{study}/batches/{reply['id']}" for reply in replies]


def named(batch, indexes):
    return [{"batch": batch.split("/")[-1], "index": index} for index in indexes]


def decide(path, **body):
    preview, done = call(f"{path}/preview", body), call(path, body)
    assert preview["changes"] == done["changes"]
    return done["changes"]
