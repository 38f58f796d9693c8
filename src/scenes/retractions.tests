// Retracting judgments, alone or while accepting a batch.
import json
import tasks
import server/scenarios { kill, start }
import ./cabinet {
  add_accepted, add_member, first_chain, id_of, open_study, refusal, retract, retracting, suspects,
  upload, with_study,
}

test "retracting a judgment leaves its other copies, and its batch accepted" with scenarios {
  with_study((clara, study) => {
    (p, q) = (add_accepted(clara, study, "A=B B=C"), add_accepted(clara, study, "B=A"))
    preview = "{upload(clara, study, "A!C")}/accept/preview"
    before = clara.post(preview, "\{}")
    expect before.int_at("contradictions.total") == 1 and suspects(before, [p, q]) == "P1 (1)"

    first = clara.post("{study}/retract", retracting([(p, 0), (p, 0)]).finish())
    expect first.int_at("revision") == 3
    expect first.json_at("changes.before") == first.json_at("changes.after")
    for list in ["removed_chains", "added_chains"] {
      expect first.json_at("changes.{list}") == "[]"
    }

    expect clara.get(p).json_at("batch.retracted") == "[0]"
    after = clara.post(preview, "\{}")
    expect suspects(after, [p, q]) == "P1 (1), Q0 (1)" and first_chain(after, [p, q]) == "Q0, P1"

    second = clara.post("{study}/retract", retracting([(q, 0), (p, 1)]).finish())
    expect second.int_at("revision") == 4 and second.int_at("changes.after.coins") == 0
    expect second.json_at("changes.removed_coins") == `["A","B","C"]`
    for batch in [p, q] {
      expect clara.get(batch).text_at("batch.status") == "accepted"
    }
  })
}

test "a retraction that's refused changes nothing, and its refusals come in order" with scenarios {
  with_study((clara, study) => {
    (p, q) = (upload(clara, study, "A=B B=C C=D"), upload(clara, study, "E=F"))
    expect clara.post("{p}/accept", `{"leave_out":[2]}`).status() == 200
    foreign = add_accepted(clara, open_study(clara), "A=B")
    refused = [
      (retracting([(p, 0), (p, 2)]).finish(), "409 not_accepted"),
      (retracting([(p, 0), (q, 0)]).finish(), "409 not_accepted"),
      (retracting([(q, 0)]).finish(), "409 not_accepted"),
      (retracting([(p, 2)]).put("revision", 0).finish(), "409 study_changed"),
      (retracting([(p, 3)]).finish(), "400 bad_request retract"),
      (retracting([(p, -1)]).finish(), "400 bad_request retract"),
      (retracting([(foreign, 0)]).finish(), "400 bad_request retract"),
      (retracting([("/" + "x".repeat(9_000), 0)]).finish(), "400 bad_request retract"),
      (retracting(List.filled(1_001, (p, 0))).finish(), "400 bad_request retract"),
      (
        retracting([(p, 2), (p, 3)]).put("reason", "").put("revision", 0).finish(),
        "400 bad_request retract",
      ),
      (retracting([(p, 0)]).put("reason", "  ").finish(), "400 bad_request reason"),
      (retracting([(p, 0)]).put("reason", "a\nb").finish(), "400 bad_request reason"),
      (retracting([(p, 0)]).put("reason", "Ö".repeat(201)).finish(), "400 bad_request reason"),
      (
        retracting([(p, 2)]).put("reason", "").put("revision", 0).finish(),
        "400 bad_request reason",
      ),
    ]

    for path in ["{study}/retract", "{study}/retract/preview", "{q}/accept", "{q}/accept/preview"] {
      for (body, expected) in refused { expect refusal(clara.post(path, body)) == expected }
    }

    for (body, _) in refused {
      expect refusal(clara.post("{p}/accept", body)) == "409 not_pending"
    }

    for path in ["{study}/retract", "{study}/retract/preview"] {
      for body in [`{"retract":[]}`, "\{}"] {
        expect refusal(clara.post(path, body)) == "400 bad_request retract"
        expect clara.post(path.replace(study, "/studies/none"), body).status() == 404
      }
    }

    (rita, body) = (add_member(clara, "rita"), retracting([(p, 0)]).finish())
    expect rita.post("{study}/retract", body).status() == 403
    preview = rita.post("{study}/retract/preview", retracting(List.filled(1_000, (p, 0))).finish())
    expect preview.int_at("revision") == 1 and clara.get(study).int_at("revision") == 1
    for batch in [p, q] { expect clara.get(batch).json_at("batch.retracted") == "[]" }

    done = clara.post("{study}/retract", body)
    expect done.json_at("changes") == preview.json_at("changes")
    expect done.json_at("changes.removed_coins") == `["A"]`
    expect refusal(clara.post("{study}/retract", body)) == "409 not_accepted"
  })
}

test "a refusal names the first judgment in the list that isn't accepted" with scenarios {
  with_study((clara, study) => {
    (p, q) = (add_accepted(clara, study, "A=B"), upload(clara, study, "C=D"))
    r = add_accepted(clara, study, "E=F F=G")
    expect clara.post("{r}/withdraw", "\{}").status() == 200
    refused = clara.post("{study}/retract", retracting([(p, 0), (r, 1), (q, 0), (r, 0)]).finish())
    expect refused.text_at("message") == "Judgment 1 of batch {id_of(r)} isn't accepted."
  })
}

test "of two retractions at once that share a judgment, one is refused whole" with scenarios {
  with_study((clara, study) => {
    p = add_accepted(clara, study, "A=B C=D E=F")
    statuses = simulate(only: [], () => tasks.map_index(2, at => {
      clara.post("{study}/retract", retracting([(p, at), (p, 2)]).finish()).status()
    }))

    expect statuses.sorted() == [200, 409] and clara.get(study).int_at("counts.coins") == 2
    expect clara.get("{study}/dies/front").text_at("dies.0.name")
      == if statuses[0] == 200 { "C" } else { "A" }
  })
}

test "a batch shows who retracted each judgment, when and why, even once it's withdrawn"
    with scenarios {
  with_study((clara, study) => {
    (carl, p) = (add_member(clara, "carl", "curator"), upload(clara, study, "A=B ".repeat(12)))
    expect clara.post("{p}/accept", `{"leave_out":[1]}`).status() == 200
    was = clara.get(p)
    reason = " RO\u{308}" + "ö".repeat(196)
    scenarios.wait(1h)
    body = retracting([(p, 11), (p, 2)]).put("reason", reason).finish()
    expect carl.post("{study}/retract", body).status() == 200
    scenarios.wait(1h)
    retract(clara, study, [(p, 0)])

    now = clara.get(p)
    expect now.json_at("batch")
      == was.json_at("batch").replace(`"retracted":[]`, `"retracted":[0,2,11]`)
    expect clara.get("{study}/batches").json_at("batches.0") == now.json_at("batch")
    expect now.json_at("judgments.1")
      == `{"index":1,"a":"A","b":"B","side":"front","verdict":"same"}`

    (first, second) =
      (now.text_at("judgments.2.retracted.at"), now.text_at("judgments.0.retracted.at"))
    expect first.starts_with("2027-03-01T10:00") and second.starts_with("2027-03-01T11:00")
    by_carl = json.object()
      .put("by", "carl")
      .put("at", first)
      .put("revision", 2)
      .put("reason", reason)
      .finish()
    for index in [2, 11] { expect now.json_at("judgments.{index}.retracted") == by_carl }
    expect now.json_at("judgments.0.retracted")
      == json.object().put("by", "clara").put("at", second).put("revision", 3).finish()

    expect clara.post("{p}/withdraw", "\{}").status() == 200
    kill()
    start([])
    for part in ["judgments", "batch.retracted"] {
      expect clara.get(p).json_at(part) == now.json_at(part)
    }
  })
}

test "accepting while retracting is one decision, and is refused if contradictions remain"
    with scenarios {
  with_study((clara, study) => {
    (p, q) = (add_accepted(clara, study, "A=B B=C C=D"), upload(clara, study, "A!C B!D A!D"))
    replies = [
      clara.post("{q}/accept/preview", "\{}"),
      clara.post("{q}/accept", "\{}"),
      clara.get("{study}/contradictions"),
    ]
    for reply in replies {
      expect reply.int_at("contradictions.total") == 3
      expect suspects(reply, [p]) == "P1 (3), P0 (2), P2 (2)"
    }

    refused = clara.post("{q}/accept", retracting([(p, 0)]).finish())
    expect refusal(refused) == "409 contradictions" and refused.int_at("contradictions.total") == 1
    expect suspects(refused, [p]) == "P1 (1), P2 (1)"
    expect clara.get(study).int_at("revision") == 1
    expect clara.get(p).json_at("batch.retracted") == "[]"

    body = retracting([(p, 1)]).put("reason", "Die break differs").finish()
    (preview, done) = (clara.post("{q}/accept/preview", body), clara.post("{q}/accept", body))
    expect done.status() == 200 and done.int_at("revision") == 2
    expect done.json_at("changes") == preview.json_at("changes")
    for count in ["front_dies", "chains"] {
      expect done.int_at("changes.before.{count}") == 1
        and done.int_at("changes.after.{count}") == 2
    }

    for list in ["added_coins", "removed_coins"] { expect done.json_at("changes.{list}") == "[]" }
    expect clara.get("{study}/dies/front").json_at("dies")
      == `[{"name":"A","coins":["A","B"]},{"name":"C","coins":["C","D"]}]`
    expect clara.get("{study}/contradictions").json_at("contradictions")
      == `{"total":0,"items":[],"suspects":[]}`

    kill()
    start([])
    shown = clara.get(p)
    expect shown.text_at("batch.status") == "accepted"
    expect shown.json_at("batch.retracted") == "[1]" and shown.json_at("batch.left_out") == "[]"
    for index in [0, 2] {
      expect not shown.json_at("judgments.{index}").contains("retracted")
    }

    signed = json.object().put("by", "clara").put("at", clara.get(q).text_at("batch.accepted.at"))
    expect shown.json_at("judgments.1.retracted")
      == signed.put("revision", 2).put("reason", "Die break differs").finish()

    expect clara.post("{p}/withdraw", "\{}").status() == 200
    expect clara.get(p).json_at("judgments") == shown.json_at("judgments")
  })
}

test "a coin stays if the batch that replaces its judgment names it" with scenarios {
  with_study((clara, study) => {
    (p, q) = (add_accepted(clara, study, "A=B"), upload(clara, study, "A!B B=C"))
    done = clara.post("{q}/accept", retracting([(p, 0)]).finish())
    expect done.json_at("changes.removed_coins") == "[]"
    expect done.json_at("changes.added_coins") == `["C"]`
    expect done.int_at("changes.after.coins") == 3 and done.int_at("changes.after.front_dies") == 2

    r = upload(clara, study, "A=B")
    refused = clara.post("{r}/accept", "\{}")
    expect refusal(refused) == "409 contradictions"
    expect first_chain(refused, [p, q, r]) == "R0" and suspects(refused, [p, q, r]) == "R0 (1)"

    // A "different" judgment can be the slip too.
    expect clara.post("{r}/accept", retracting([(q, 0)]).finish())
        .int_at("changes.after.front_dies")
      == 1
  })
}

test "an acceptance may retract nothing" with scenarios {
  with_study((clara, study) => {
    path = "{upload(clara, study, "A=B")}/accept"
    expect refusal(clara.post(path, `{"reason":" "}`)) == "400 bad_request reason"
    expect clara.post(path, `{"retract":[],"reason":"None"}`).status() == 200
  })
}
