import tasks
import server/scenarios { Reply, TestClient }
import ./cabinet {
  add_accepted, add_member, id_of, log_in, open_study, retracting, server_settings, upload,
}
import ./main

// Runs a scene with the curator Clara and a new study.
fn with_study(scene: fn(TestClient, Text)) {
  scenarios.run(main.main, settings: server_settings, () => {
    clara = log_in("clara")
    scene(clara, open_study(clara))
  })
}

// A refusal's status and code, and its field if it's a 400.
fn refusal(reply: Reply) -> Text {
  field = if reply.status() == 400 { " {reply.text_at("field")}" } else { "" }
  "{reply.status()} {reply.text_at("error")}{field}"
}

test "retracting a judgment leaves its other copies, and its batch accepted" with scenarios {
  with_study((clara, study) => {
    (p, q) = (add_accepted(clara, study, "A=B B=C"), add_accepted(clara, study, "B=A"))
    first = clara.post("{study}/retract", retracting([(p, 0), (p, 0)]).finish())
    expect first.int_at("revision") == 3
    expect first.json_at("changes.before") == first.json_at("changes.after")
    for list in ["removed_chains", "added_chains"] {
      expect first.json_at("changes.{list}") == "[]"
    }

    second = clara.post("{study}/retract", retracting([(q, 0), (p, 1)]).finish())
    expect second.int_at("revision") == 4 and second.int_at("changes.after.coins") == 0
    expect second.json_at("changes.removed_coins") == `["A","B","C"]`
    for batch in [p, q] {
      expect clara.get(batch).text_at("batch.status") == "accepted"
    }
  })
}

test "a retraction that's refused changes nothing, and its refusals come in order" with scenarios {
  with_study((clara, study) => {
    (p, q) = (upload(clara, study, "A=B B=C C=D"), upload(clara, study, "E=F"))
    expect clara.post("{p}/accept", `{"leave_out":[2]}`).status() == 200
    foreign = add_accepted(clara, open_study(clara), "A=B")
    refused = [
      (retracting([(p, 0), (p, 2)]).finish(), "409 not_accepted"),
      (retracting([(p, 0), (q, 0)]).finish(), "409 not_accepted"),
      (retracting([(q, 0)]).finish(), "409 not_accepted"),
      (retracting([(p, 2)]).put("revision", 0).finish(), "409 study_changed"),
      (retracting([(p, 3)]).finish(), "400 bad_request retract"),
      (retracting([(p, -1)]).finish(), "400 bad_request retract"),
      (retracting([(foreign, 0)]).finish(), "400 bad_request retract"),
      (retracting([("/" + "x".repeat(9_000), 0)]).finish(), "400 bad_request retract"),
      (retracting(List.filled(1_001, (p, 0))).finish(), "400 bad_request retract"),
      (
        retracting([(p, 2), (p, 3)]).put("reason", "").put("revision", 0).finish(),
        "400 bad_request retract",
      ),
      (retracting([(p, 0)]).put("reason", "  ").finish(), "400 bad_request reason"),
      (retracting([(p, 0)]).put("reason", "a\nb").finish(), "400 bad_request reason"),
      (retracting([(p, 0)]).put("reason", "Ö".repeat(201)).finish(), "400 bad_request reason"),
      (
        retracting([(p, 2)]).put("reason", "").put("revision", 0).finish(),
        "400 bad_request reason",
      ),
    ]

    for path in ["{study}/retract", "{study}/retract/preview"] {
      for (body, expected) in refused { expect refusal(clara.post(path, body)) == expected }
      for body in [`{"retract":[]}`, "\{}"] {
        expect refusal(clara.post(path, body)) == "400 bad_request retract"
        expect clara.post(path.replace(study, "/studies/none"), body).status() == 404
      }
    }

    (rita, body) = (add_member(clara, "rita"), retracting([(p, 0)]).finish())
    expect rita.post("{study}/retract", body).status() == 403
    preview = rita.post("{study}/retract/preview", retracting(List.filled(1_000, (p, 0))).finish())
    expect preview.int_at("revision") == 1 and clara.get(study).int_at("revision") == 1

    done = clara.post("{study}/retract", body)
    expect done.json_at("changes") == preview.json_at("changes")
    expect done.json_at("changes.removed_coins") == `["A"]`
    expect refusal(clara.post("{study}/retract", body)) == "409 not_accepted"
  })
}

test "a refusal names the first judgment in the list that isn't accepted" with scenarios {
  with_study((clara, study) => {
    (p, q) = (add_accepted(clara, study, "A=B"), upload(clara, study, "C=D"))
    r = add_accepted(clara, study, "E=F F=G")
    expect clara.post("{r}/withdraw", "\{}").status() == 200
    refused = clara.post("{study}/retract", retracting([(p, 0), (r, 1), (q, 0), (r, 0)]).finish())
    expect refused.text_at("message") == "Judgment 1 of batch {id_of(r)} isn't accepted."
  })
}

test "of two retractions at once that share a judgment, one is refused whole" with scenarios {
  with_study((clara, study) => {
    p = add_accepted(clara, study, "A=B C=D E=F")
    statuses = simulate(only: [], () => tasks.map_index(2, at => {
      clara.post("{study}/retract", retracting([(p, at), (p, 2)]).finish()).status()
    }))

    expect statuses.sorted() == [200, 409] and clara.get(study).int_at("counts.coins") == 2
    expect clara.get("{study}/dies/front").text_at("dies.0.name")
      == if statuses[0] == 200 { "C" } else { "A" }
  })
}
