#!/usr/bin/env python3
"""Starts the built server on data that earlier releases wrote.

before-chief is from before it had a chief, or refused blank titles. In that data, the settings added
otto and then clara. She invited hans as a head curator, who joined, and she opened a study titled
"   " with a batch titled "a\\nb".

In before-restoring, clara accepted A=B and B=C, and retracted the second with the reason "Worn". Its
batch.json is how that release showed the batch.

before-disk is from when all of the tables were in memory. It has a batch.json too, for A=B and B=C
after both were twice retracted and restored.
"""
import json
import sys
import tarfile
from pathlib import Path

sys.dont_write_bytecode = True
from client import call, credentials, log_in, server
from studies import places, upload


def unpack(fixture, folder):
    """Returns the folder of its data."""
    with tarfile.open(Path(__file__).parent / f"fixtures/{fixture}.tar.gz") as archive:
        archive.extractall(folder)
    return f"{folder}/data"


def members():
    return {member["name"]: member for member in call("/members")["members"]}


def shut_out(caller, name, status):
    log_in(caller)
    call(f"/members/{members()[name]['id']}", status=status, method="DELETE")


def only_study():
    [study] = call("/studies")["studies"]
    return f"/studies/{study['id']}"


def old_titles_work():
    study = only_study()
    [old] = call(f"{study}/batches")["batches"]
    assert (call("/studies")["studies"][0]["title"], old["title"]) == ("   ", "a\nb")
    assert old["retracted"] == []

    [new] = upload(study, [{"a": "B", "b": "C", "side": "front", "verdict": "same"}])
    call(f"{new}/accept", {})
    for decision in ["accept", "withdraw"]:
        call(f"{study}/batches/{old['id']}/{decision}", {})


def batch_reads_as_before(folder):
    """Returns the batch's path, and how it's shown."""
    shown_before = json.loads(Path(f"{folder}/batch.json").read_text())
    batch = f"{only_study()}/batches/{shown_before['batch']['id']}"
    assert call(batch) == shown_before
    return batch, shown_before


def old_retraction_is_restored(batch, shown_before):
    done = call(f"{only_study()}/restore", {"restore": places(batch, [1])})
    assert (done["revision"], done["changes"]["added_coins"]) == (3, ["C"])
    [entry] = call(batch)["judgments"][1]["earlier_retractions"]
    assert entry.pop("restored")["revision"] == 3
    assert entry == shown_before["judgments"][1]["retracted"]
    assert (entry["revision"], entry["reason"]) == (2, "Worn")


for known in ["", "otto", "clara", "hans"]:
    with server(known, data=unpack("before-chief", f"with-{known}")):
        for caller in ["otto", "clara", "hans"]:
            shut_out(caller, "clara", 403)
        shut_out("otto", "hans", 403)
        shut_out("hans", "otto", 403)
        shut_out("clara", "otto", 204)
        shut_out("clara", "hans", 204)

recovered = unpack("before-chief", "recovered")
with server("nora", data=recovered):
    log_in("clara")
    old_titles_work()
    shut_out("clara", "nora", 403)
    shut_out("clara", "hans", 403)
    log_in("nora")
    assert [member["role"] for member in members().values()] == [2] * 4
    shut_out("nora", "clara", 204)

with server("clara", data=recovered):
    call("/login", credentials("clara"), 403, by="")

with server("hans", data=recovered):
    shut_out("hans", "nora", 403)
    shut_out("nora", "hans", 204)

with server(data=unpack("before-restoring", "retracted")):
    log_in()
    old_retraction_is_restored(*batch_reads_as_before("retracted"))

# The first start moves the history to the disk, and the second finds it there.
moved = unpack("before-disk", "moved")
for _ in range(2):
    with server(data=moved):
        log_in()
        batch_reads_as_before("moved")
