"""Starts the built server and calls it, for the scripts here and in slow/."""
import json
import os
import subprocess
import sys
import tempfile
import time
from contextlib import contextmanager
from http.client import HTTPConnection

token = ""  # Requests are sent as this member, unless they name another with `by`.


def give_way():
    """Scripts run side by side, so those that time nothing leave the cores to those with a crowd."""
    os.nice(5)


@contextmanager
def run_by_hand(port):
    """Gives a script in slow/ what `stet test` gives those here: a program, a port and a data folder."""
    with tempfile.TemporaryDirectory() as folder:
        os.environ.setdefault("PORT", str(port))
        os.environ.update(PROGRAM=sys.argv[1], DATA=folder)
        yield


def credentials(name):
    return {"name": name, "password": f"{name} password"}


@contextmanager
def server(curator="clara", memory="1G", data=None, is_quiet=False):
    """Runs the server until the block ends, and then kills it. The next one finds the same data."""
    settings = {"CURATOR_NAME": curator, "CURATOR_PASSWORD": credentials(curator)["password"]}
    if memory:
        settings["STET_MEMORY"] = memory
    if data:
        settings["DATA"] = data
    log = subprocess.DEVNULL if is_quiet else None
    started = subprocess.Popen(
        [os.environ["PROGRAM"]], env={**os.environ, **settings}, stdout=subprocess.PIPE, stderr=log
    )
    try:
        assert started.stdout.readline(), "the server didn't start"
        yield started
    finally:
        started.kill()
        started.wait()


def connect():
    return HTTPConnection("127.0.0.1", int(os.environ["PORT"]))


def send(path, body=None, key=None, by=None, method=None, connection=None):
    """Returns the reply's status and bytes. By default it's a POST if it has a body, or else a GET."""
    headers, sender = {"content-type": "application/json"}, token if by is None else by
    if sender:
        headers["authorization"] = f"Bearer {sender}"
    if key:
        headers["idempotency-key"] = key
    if connection is None:
        connection, headers["connection"] = connect(), "close"
    data = body if body is None or isinstance(body, bytes) else json.dumps(body).encode()
    connection.request(method or ("GET" if data is None else "POST"), path, data, headers)
    with connection.getresponse() as reply:
        return reply.status, reply.read()


def call(path, body=None, status=200, **options):
    """Like `send`, but checks the status, prints the time taken, and returns the reply's JSON."""
    began = time.monotonic()
    got, text = send(path, body, **options)
    route = "/".join(part for part in path.split("/") if len(part) != 32)
    print(f"{time.monotonic() - began:5.2f} s {len(text):>10} bytes  {route}")
    assert got == status, (path, got, text[:300])
    return text and json.loads(text)


def token_of(name):
    return call("/login", credentials(name), by="")["token"]


def log_in(name="clara"):
    global token
    token = token_of(name)


def invite(name, role):
    return call("/members", {"name": name, "role": role}, 201)


def join(invitation, name, status=204):
    call("/join", {"code": invitation["code"], "password": credentials(name)["password"]}, status, by="")


def add_researcher(name):
    """Returns their token."""
    join(invite(name, "researcher"), name)
    return token_of(name)


def pages(path):
    page = call(path)
    yield page
    while "next" in page:
        page = call(f"{path}{'&' if '?' in path else '?'}from={page['next']}")
        yield page
