// What the decisions share: previews, revisions, and the changes that they show.
import json
import tasks
import server/scenarios { Reply, TestClient }
import ./cabinet {
  add_accepted, add_member, denials, id_of, refusal, retract, retracting, try_restore, upload,
  with_study,
}

test "a preview changes nothing, and shows what the decision then does" with scenarios {
  with_study((clara, study) => {
    rita = add_member(clara, "rita")
    batch = upload(rita, study, "A=B B=C/back")
    for revision, decision in ["accept", "withdraw"] {
      preview = rita.post("{batch}/{decision}/preview", "\{}")
      expect preview.int_at("revision") == revision
      done = clara.post("{batch}/{decision}", json.object().put("revision", revision).finish())
      expect done.json_at("changes") == preview.json_at("changes")
      expect done.int_at("revision") == revision + 1
    }
  })
}

test "a decision on a stale preview is refused" with scenarios {
  with_study((clara, study) => {
    (first, second) = (upload(clara, study, "A=B"), upload(clara, study, "B=C"))
    expect clara.post("{first}/accept", `{"revision":0}`).status() == 200
    expect clara.post("{second}/accept", `{"revision":0}`).text_at("error") == "study_changed"
    expect clara.post("{first}/withdraw", `{"revision":0}`).text_at("error") == "study_changed"
    expect clara.post("{second}/accept", `{"revision":1}`).status() == 200
  })
}

test "when curators decide at once on one preview, just one gets through" with scenarios {
  with_study((clara, study) => {
    paths = ["A=B", "C=D", "E=F"].map(text => upload(clara, study, text))
    statuses = simulate(only: [], () => tasks.map_index(3, at => {
      decision = if at == 0 { "withdraw" } else { "accept" }
      clara.post("{paths[at]}/{decision}", `{"revision":0}`).status()
    }))

    expect statuses.sorted() == [200, 409, 409]
    expect clara.get(study).int_at("revision") == 1
  })
}

// Previews and makes a decision, and expects both replies to have these lists of coins.
fn expect_coins(curator: TestClient, decision: Str, added: Str, removed: Str) {
  for path in ["{decision}/preview", "{decision}"] {
    reply = curator.post(path, "\{}")
    expect reply.json_at("changes.added_coins") == added
    expect reply.json_at("changes.removed_coins") == removed
  }
}

fn unjudged(reply: Reply, counts: Str) -> (Int, Int) {
  (reply.int_at("{counts}.unjudged_fronts"), reply.int_at("{counts}.unjudged_backs"))
}

test "a decision names the coins that it brings in and takes out, so a slip shows" with scenarios {
  with_study((clara, study) => {
    (first, slip) = (upload(clara, study, "RÖ-1=RÖ-2 RÖ-2=RÖ-3"), upload(clara, study, "RÖ-1!RÖ–3"))
    expect_coins(clara, "{first}/accept", added: `["RÖ-1","RÖ-2","RÖ-3"]`, removed: "[]")
    expect_coins(clara, "{slip}/accept", added: `["RÖ–3"]`, removed: "[]")
    expect_coins(clara, "{first}/withdraw", added: "[]", removed: `["RÖ-2","RÖ-3"]`)
    summary = clara.get(study)
    expect summary.int_at("counts.coins") == 2 and unjudged(summary, "counts") == (0, 2)

    (unwanted, mixed) = (upload(clara, study, "RÖ-1=X"), upload(clara, study, "Ö=a Z!9/back 10=Z"))
    expect_coins(clara, "{unwanted}/withdraw", added: "[]", removed: "[]")
    expect_coins(clara, "{mixed}/accept", added: `["10","9","Z","a","Ö"]`, removed: "[]")
  })
}

test "a side is unjudged until an accepted judgment of either verdict names it" with scenarios {
  with_study((clara, study) => {
    path = "{upload(clara, study, "A=B B!C C=D/back")}/accept/preview"
    whole = clara.post(path, "\{}")
    expect ["coins", "front_dies", "back_dies"].map(it => whole.int_at("changes.after.{it}"))
      == [4, 3, 3]

    (body, added, sides) = each(
      ("\{}", `["A","B","C","D"]`, (1, 2)),
      (`{"leave_out":[1]}`, `["A","B","C","D"]`, (2, 2)),
      (`{"leave_out":[2]}`, `["A","B","C"]`, (0, 3)),
    )

    preview = clara.post(path, body)
    expect preview.json_at("changes.added_coins") == added
    expect preview.json_at("changes.removed_coins") == "[]"
    expect unjudged(preview, "changes.before") == (0, 0)
    expect unjudged(preview, "changes.after") == sides
  })
}

test "a decision that's wrong in several ways gets the first refusal, as its preview does"
    with scenarios {
  with_study((clara, study) => {
    (p, ending) = (upload(clara, study, "A=B"), each("", "/preview"))
    faults = [
      (`"leave_out":[1]`, "400 bad_request leave_out"),
      (`"retract":[{"batch":` + json.quote(id_of(p)) + `,"index":-1}]`, "400 bad_request retract"),
      (`"reason":" "`, "400 bad_request reason"),
      (`"revision":9`, "409 study_changed"),
    ]

    for first, (_, expected) in faults {
      body = "\{{faults[first..].map(it => it.0).join(",")}}"
      expect refusal(clara.post("{p}/accept{ending}", body)) == expected
    }

    expect clara.post("{p}/withdraw", "\{}").status() == 200
    expect refusal(clara.post("{p}/withdraw{ending}", `{"revision":9}`)) == "409 already_withdrawn"
  })
}

test "a refusal for contradictions has the revision, and says which decision it was"
    with scenarios {
  with_study((clara, study) => {
    (p, q) = (add_accepted(clara, study, "A=B"), upload(clara, study, "A!B"))
    harm = "these would put coins that are judged different in one die group."
    acceptance = clara.post("{q}/accept", "\{}")
    expect refusal(acceptance) == "409 contradictions" and acceptance.int_at("revision") == 1
    expect acceptance.text_at("message") == "Accepting {harm}"

    expect clara.post("{q}/accept", retracting([(p, 0)]).finish()).status() == 200
    restoration = try_restore(clara, study, [(p, 0)])
    expect refusal(restoration) == "409 contradictions" and restoration.int_at("revision") == 2
    expect restoration.text_at("message") == "Restoring {harm}"
  })
}

test "an acceptance's own contradictions come last, and a restoration's go by upload"
    with scenarios {
  with_study((clara, study) => {
    p = upload(clara, study, "A!B A=B")
    q = add_accepted(clara, study, "A!B A!B A!B")
    expect denials(clara.post("{p}/accept", "\{}"), [p, q]) == "Q0, Q1, Q2, P0"

    expect clara.post("{p}/accept", `{"leave_out":[1]}`).status() == 200
    retract(clara, study, [(p, 0), (q, 0), (q, 1), (q, 2)])
    r = add_accepted(clara, study, "A=B")
    retract(clara, study, [(r, 0)])
    expect try_restore(clara, study, [(q, 1)]).status() == 200
    refused = try_restore(clara, study, [(q, 2), (r, 0), (p, 0), (q, 0)])
    expect denials(refused, [p, q]) == "P0, Q0, Q1, Q2"
  })
}
