// Restoring retracted judgments.
import json
import tasks
import server/scenarios
import ./cabinet {
  add_accepted, add_member, first_chain, id_of, open_study, refusal, restoring, retract, retracting,
  suspects, try_restore, upload, with_study,
}

// What a judgment's `retracted` record should become, once it's restored.
fn moved(record: Str, by: Str, at: Str, revision: Int) -> Text {
  restored = json.object().put("by", by).put("at", at).put("revision", revision).finish()
  record.trim_suffix("}") + `,"restored":` + restored + "}"
}

test "a curator restores a judgment, which is still its researcher's" with scenarios {
  with_study((clara, study) => {
    rita = add_member(clara, "rita")
    p = upload(rita, study, "A=B B=C C=D")
    expect clara.post("{p}/accept", "\{}").status() == 200
    accepted = clara.get(p)
    mistake = retracting([(p, 1)]).put("reason", "Wrong tray").finish()
    expect clara.post("{study}/retract", mistake).status() == 200

    expect try_restore(rita, study, [(p, 1)]).status() == 403
    body = restoring([(p, 1)]).put("revision", 2).finish()
    preview = rita.post("{study}/restore/preview", body)
    expect preview.status() == 200 and preview.int_at("revision") == 2
    for count in ["front_dies", "chains"] {
      expect preview.int_at("changes.before.{count}") == 2
      expect preview.int_at("changes.after.{count}") == 1
    }

    for list in ["added_coins", "removed_coins"] {
      expect preview.json_at("changes.{list}") == "[]"
    }

    done = clara.post("{study}/restore", body)
    expect done.int_at("revision") == 3 and done.json_at("changes") == preview.json_at("changes")

    scenarios.kill()
    scenarios.start([])
    expect clara.get("{study}/dies/front").json_at("dies")
      == `[{"name":"A","coins":["A","B","C","D"]}]`
    shown = clara.get(p)
    expect shown.json_at("batch") == accepted.json_at("batch")
    expect shown.text_at("batch.uploaded.by") == "rita" and shown.json_at("batch.retracted") == "[]"
  })
}

test "a judgment keeps each earlier retraction, with who restored it and when" with scenarios {
  with_study((clara, study) => {
    (carl, p) = (add_member(clara, "carl", "curator"), add_accepted(clara, study, "A=B B=C C=D"))
    mistake = retracting([(p, 1)]).put("reason", "Wrong tray").finish()
    expect clara.post("{study}/retract", mistake).status() == 200
    was = clara.get(p)
    scenarios.wait(1h)
    expect try_restore(clara, study, [(p, 1)]).status() == 200

    once = clara.get(p)
    first_at = once.text_at("judgments.1.earlier_retractions.0.restored.at")
    first = moved(was.json_at("judgments.1.retracted"), "clara", first_at, 3)
    expect first_at.starts_with("2027-03-01T10:00")
    expect first.contains(`"revision":2,"reason":"Wrong tray"`)
    expect once.json_at("judgments.1.earlier_retractions") == "[{first}]"
    expect not once.json_at("judgments.1").contains(`"retracted"`)
    for index in [0, 2] {
      expect not once.json_at("judgments.{index}").contains("earlier")
    }

    retract(clara, study, [(p, 1)])
    again = clara.get(p)
    expect again.json_at("batch.retracted") == "[1]"
    expect again.json_at("judgments.1.retracted").ends_with(`"revision":4}`)
    expect again.json_at("judgments.1.earlier_retractions") == "[{first}]"

    scenarios.wait(1h)
    expect try_restore(carl, study, [(p, 1)]).status() == 200
    twice = clara.get(p)
    second_at = twice.text_at("judgments.1.earlier_retractions.1.restored.at")
    second = moved(again.json_at("judgments.1.retracted"), "carl", second_at, 5)
    expect second_at.starts_with("2027-03-01T11:00") and second.starts_with(`{"by":"clara"`)
    expect twice.json_at("judgments.1.earlier_retractions") == "[{first},{second}]"

    expect clara.post("{p}/withdraw", "\{}").status() == 200
    scenarios.kill()
    scenarios.start([])
    expect clara.get(p).json_at("judgments") == twice.json_at("judgments")
  })
}

test "one list restores from several batches, and a repeat is restored once" with scenarios {
  with_study((clara, study) => {
    (p, q) = (add_accepted(clara, study, "A=B"), add_accepted(clara, study, "C!D"))
    retract(clara, study, [(p, 0), (q, 0)])
    done = try_restore(clara, study, [(p, 0), (q, 0), (p, 0)])
    expect done.int_at("revision") == 4
    expect done.json_at("changes.added_coins") == `["A","B","C","D"]`
    expect done.int_at("changes.after.coins") == 4 and done.int_at("changes.after.front_dies") == 3
    for batch in [p, q] {
      expect clara.get(batch).int_at("judgments.0.earlier_retractions.size") == 1
    }

    expect refusal(try_restore(clara, study, [(p, 0)])) == "409 not_restorable"
  })
}

test "a restoration that's refused changes nothing, and its refusals come in order" with scenarios {
  with_study((clara, study) => {
    (p, q) = (upload(clara, study, "A=B B=C C=D"), upload(clara, study, "E=F"))
    expect clara.post("{p}/accept", `{"leave_out":[2]}`).status() == 200
    retract(clara, study, [(p, 0)])
    other = open_study(clara)
    foreign = add_accepted(clara, other, "A=B")
    retract(clara, other, [(foreign, 0)])
    was = clara.get(p)
    refused = [
      (restoring([(p, 0)]).put("revision", 1).finish(), "409 study_changed"),
      (restoring([(p, 1)]).put("revision", 1).finish(), "409 study_changed"),
      (json.object().finish(), "400 bad_request restore"),
      (restoring([]).finish(), "400 bad_request restore"),
      (restoring(List.filled(1_001, (p, 0))).finish(), "400 bad_request restore"),
      (restoring([(p, 3)]).finish(), "400 bad_request restore"),
      (restoring([(p, -1)]).finish(), "400 bad_request restore"),
      (restoring([(foreign, 0)]).finish(), "400 bad_request restore"),
      (restoring([("/" + "x".repeat(9_000), 0)]).finish(), "400 bad_request restore"),
      (restoring([(p, 1), (p, 3)]).put("revision", 1).finish(), "400 bad_request restore"),
      (restoring([(p, 0)]).put("reason", "A slip").finish(), "400 unknown_name reason"),
    ]

    for path in ["{study}/restore", "{study}/restore/preview"] {
      for (body, expected) in refused { expect refusal(clara.post(path, body)) == expected }
      expect clara.post(path.replace(study, "/studies/none"), "\{}").status() == 404
      for (batch, index) in [(p, 1), (p, 2), (q, 0)] {
        reply = clara.post(path, restoring([(p, 0), (batch, index), (p, 1)]).finish())
        expect refusal(reply) == "409 not_restorable"
        expect reply.text_at("message")
          == "Judgment {index} of batch {id_of(batch)} isn't retracted."
      }
    }

    longest = restoring(List.filled(1_000, (p, 0))).finish()
    expect clara.post("{study}/restore/preview", longest).status() == 200
    expect clara.get(study).int_at("revision") == 2
    expect clara.get(p).body == was.body and was.json_at("batch.retracted") == "[0]"

    expect clara.post("{p}/withdraw", "\{}").status() == 200
    late = try_restore(clara, study, [(p, 0)])
    expect refusal(late) == "409 not_restorable"
    expect late.text_at("message") == "Judgment 0 of batch {id_of(p)} is withdrawn."
  })
}

test "a restored judgment holds its coins together once its copy is withdrawn" with scenarios {
  with_study((clara, study) => {
    (p, q) = (add_accepted(clara, study, "A=B"), add_accepted(clara, study, "B=A"))
    retract(clara, study, [(p, 0)])
    done = try_restore(clara, study, [(p, 0)])
    expect done.int_at("revision") == 4
    expect done.json_at("changes.before") == done.json_at("changes.after")
    for list in ["removed_chains", "added_chains"] { expect done.json_at("changes.{list}") == "[]" }

    expect clara.post("{q}/withdraw", "\{}").status() == 200
    expect clara.get("{study}/dies/front").json_at("dies") == `[{"name":"A","coins":["A","B"]}]`
    expect clara.post("{p}/withdraw", "\{}").json_at("changes.removed_coins") == `["A","B"]`
  })
}

test "a judgment of either verdict isn't restored while others contradict it" with scenarios {
  with_study((clara, study) => {
    (index, later, chain) = each((0, "A!B", "P0"), (2, "A=C", "Q0"))
    (p, q) = (add_accepted(clara, study, "A=B B=D A!C"), upload(clara, study, later))
    expect clara.post("{q}/accept", retracting([(p, index)]).finish()).status() == 200
    was = clara.get(p)

    preview = clara.post("{study}/restore/preview", restoring([(p, index)]).finish())
    refused = try_restore(clara, study, [(p, index)])
    expect preview.status() == 200 and not preview.contains("changes")
    expect refusal(refused) == "409 contradictions"
    for reply in [preview, refused] {
      expect reply.int_at("revision") == 2 and reply.int_at("contradictions.total") == 1
      expect first_chain(reply, [p, q]) == chain and suspects(reply, [p, q]) == "{chain} (1)"
    }

    expect refusal(try_restore(clara, study, [(p, index), (p, 1)])) == "409 not_restorable"
    expect clara.get(p).body == was.body and clara.get(study).int_at("revision") == 2

    retract(clara, study, [(q, 0)])
    expect try_restore(clara, study, [(p, index)]).status() == 200
  })
}

test "judgments that clash aren't both restored, in one list or at the same time" with scenarios {
  with_study((clara, study) => {
    named = ["A=B", "A!B"].map(text => {
      batch = add_accepted(clara, study, text)
      retract(clara, study, [(batch, 0)])
      (batch, 0)
    })

    expect refusal(try_restore(clara, study, named)) == "409 contradictions"
    statuses = simulate(
      only: [],
      () => tasks.map_index(2, at => try_restore(clara, study, [named[at]]).status()),
    )
    expect statuses.sorted() == [200, 409]
    expect clara.get(study).int_at("counts.front_dies") == if statuses[0] == 200 { 1 } else { 2 }
  })
}
