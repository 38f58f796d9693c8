#!/usr/bin/env python3
"""Runs a full study, with the longest names, through each route of the built server."""
import sys
from concurrent.futures import ThreadPoolExecutor

sys.dont_write_bytecode = True
from client import call, log_in, send, server
from studies import (
    BATCH, STUDY, accepted_study, coin, decide, judgment, line, open_study, pairs, places, tray, upload,
)

CROWD = 12


def longest_chains():
    last = STUDY - BATCH
    study, links = accepted_study(line(last))
    [denials] = upload(study, [judgment(n, last - n, "different") for n in range(BATCH)])
    refused = call(f"{study}/batches", tray([judgment(0, 1)]), 409)
    assert refused["error"] == "study_full"

    found = call(f"{denials}/accept", {}, 409)["contradictions"]
    assert (found["total"], found["next"], len(found["items"][0]["chain"])) == (BATCH, 1, last)
    found = call(f"{study}/contradictions?from={BATCH - 1}")["contradictions"]
    assert "next" not in found and len(found["items"][0]["chain"]) == last - 2 * (BATCH - 1)
    assert call(f"{denials}/accept/preview", {"leave_out": list(range(BATCH))})["changes"]
    assert decide(f"{links[4]}/withdraw")["after"]["front_dies"] == 2
    assert decide(f"{denials}/accept")["after"]["front_dies"] == 2


def widest_searches():
    last = STUDY - BATCH
    study, _ = accepted_study([judgment(0, n + 1) for n in range(last)])
    [denials] = upload(study, [judgment(last - n, n + 1, "different") for n in range(BATCH)])
    found = call(f"{study}/contradictions")["contradictions"]
    assert found["total"] == BATCH and [len(it["chain"]) for it in found["items"]] == [2] * 50
    assert call(f"{denials}/accept", {}, 409)["contradictions"] == found


def most_coins():
    judgments = pairs(STUDY)
    study, batches = accepted_study(judgments[:-BATCH])
    batches += upload(study, judgments[-BATCH:])
    assert len(decide(f"{batches[-1]}/accept")["added_chains"]) == 2 * BATCH
    assert len(call(batches[0])["judgments"]) == BATCH
    assert len(call(f"{study}/batches")["batches"]) == STUDY // BATCH
    assert call(f"{study}/chains")["next"] == 1_000
    assert "next" not in call(f"{study}/dies/back?from={2 * STUDY - 1_000}")
    call(f"{open_study()}/batches", tray([judgment(0, 1)] * (BATCH + 1)), 400)
    return study, batches


def full_of_pending():
    """Only withdrawing makes room in a study, and a reply of over 1 MiB isn't kept for a repeat."""
    study, judgments = open_study(), pairs(STUDY + BATCH)
    first, second, *_ = upload(study, judgments[:STUDY])
    acceptance = (f"{first}/accept", {"leave_out": [0]})
    status, text = send(*acceptance, key="large")
    assert status == 200 and 6_700_000 < len(text) < 6_900_000, (status, len(text))
    assert call(*acceptance, 409, key="large")["error"] == "already_done"
    assert call(f"{study}/retract", {"retract": places(first, [1])})["revision"] == 2
    assert call(f"{study}/batches", tray(line(1)), 409)["error"] == "study_full"
    call(f"{second}/withdraw", {})
    upload(study, judgments[STUDY:])


def crowd(batches):
    """These previews would fill the server's memory if they all ran at once."""
    with ThreadPoolExecutor(CROWD) as pool:
        previews = [pool.submit(call, f"{batches[0]}/withdraw/preview", {}) for _ in range(CROWD)]
        call(f"{batches[1]}/withdraw", {})
        assert all(len(it.result()["changes"]["removed_chains"]) == 2 * BATCH for it in previews)


def most_memory():
    """The last batch has one judgment, so the most chains are held both before and after it."""
    judgments = pairs(STUDY)
    study, _ = accepted_study(judgments[:-BATCH])
    [large] = upload(study, judgments[-BATCH:-1])
    [small] = upload(study, judgments[-1:])
    coins = [coin(n) for n in range(2 * (STUDY - BATCH), 2 * STUDY - 2)]
    assert decide(f"{large}/accept")["added_coins"] == coins
    after = decide(f"{small}/accept")["after"]
    assert (after["unjudged_fronts"], after["unjudged_backs"]) == (0, 2 * STUDY)
    assert len(decide(f"{study}/retract", retract=places(small, [0]))["removed_coins"]) == 2
    assert len(decide(f"{study}/restore", restore=places(small, [0]))["added_coins"]) == 2
    assert decide(f"{large}/withdraw")["removed_coins"] == coins


with server(memory=None):
    log_in()
    longest_chains()
    widest_searches()
    full_of_pending()
    full, its_batches = most_coins()

with server() as process:
    assert call(full)["counts"]["coins"] == 2 * STUDY
    crowd(its_batches)
    most_memory()
    process.terminate()
    assert process.wait(30) == 0
