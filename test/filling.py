#!/usr/bin/env python3
"""Has a researcher upload full batches to the built server with 1 GB, until it refuses one."""
import json
import sys

sys.dont_write_bytecode = True
from client import add_researcher, call, give_way, log_in, pages, send, server
from studies import BATCH, STUDY, accepted_study, decide, open_study, pairs, places, tray

FULL = pairs(STUDY)
TRAYS = [tray(FULL[at : at + BATCH]) for at in range(0, STUDY, BATCH)]


def fill(rita, is_withdrawn):
    """Returns the study and the body of the upload that was refused."""
    taken, listed = 0, []
    while True:
        if taken == 0 or (taken % len(TRAYS) == 0 and not is_withdrawn):
            study, listed = open_study(), []
        body = TRAYS[taken % len(TRAYS)]
        status, text = send(f"{study}/batches", body, by=rita)
        if status != 201:
            break
        taken += 1
        listed.append(json.loads(text)["id"])
        if is_withdrawn:
            call(f"{study}/batches/{listed[-1]}/withdraw", {})

    print(f"{taken} batches were taken")
    assert status == 507 and taken >= 140, (status, taken, text)
    assert [it["id"] for page in pages(f"{study}/batches") for it in page["batches"]] == listed
    return study, body


def other_faults_come_first(rita, full, refused):
    empty, (first, *rest) = open_study(), refused["judgments"]
    assert call(f"{empty}/batches", refused, 507, by=rita)["error"] == "memory_full"
    call("/studies/none/batches", refused, 404, by=rita)
    assert call(f"{full}/batches", refused, 409, by=rita)["error"] == "study_full"
    slip = tray([{**first, "a": "A", "b": "A", "verdict": "same"}, *rest])
    assert call(f"{empty}/batches", slip, 400, by=rita)["field"] == "judgments[0].b"


def still_works(study, batch, index):
    assert call(study)["counts"]["coins"] == 2 * (STUDY - index)
    assert len(decide(f"{study}/retract", retract=places(batch, [index]))["removed_coins"]) == 2


give_way()
for is_withdrawn in [False, True]:
    data = f"data-{is_withdrawn}"
    with server(data=data):
        log_in()
        first, batches = accepted_study(FULL)
        rita = add_researcher("rita")
        keyed = (f"{open_study()}/batches", TRAYS[0], "upload")
        taken = send(*keyed)
        last, refused = fill(rita, is_withdrawn)
        assert taken[0] == 201 and send(*keyed) == taken
        other_faults_come_first(rita, first, refused)
        still_works(first, batches[0], 0)

    with server(data=data):
        still_works(first, batches[0], 1)
        assert send(f"{last}/batches", refused, by=rita)[0] == 507

    with server(memory="2G", data=data):
        assert send(f"{last}/batches", refused, by=rita)[0] == 201
