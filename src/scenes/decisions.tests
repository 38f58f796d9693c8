// What the decisions share: previews, revisions, and the changes that they show.
import json
import tasks
import server/scenarios { Reply, TestClient }
import ./cabinet { add_member, upload, with_study }

test "a preview changes nothing, and shows what the decision then does" with scenarios {
  with_study((clara, study) => {
    rita = add_member(clara, "rita")
    batch = upload(rita, study, "A=B B=C/back")
    for revision, decision in ["accept", "withdraw"] {
      preview = rita.post("{batch}/{decision}/preview", "\{}")
      expect preview.int_at("revision") == revision
      done = clara.post("{batch}/{decision}", json.object().put("revision", revision).finish())
      expect done.json_at("changes") == preview.json_at("changes")
      expect done.int_at("revision") == revision + 1
    }
  })
}

test "a decision on a stale preview is refused" with scenarios {
  with_study((clara, study) => {
    (first, second) = (upload(clara, study, "A=B"), upload(clara, study, "B=C"))
    expect clara.post("{first}/accept", `{"revision":0}`).status() == 200
    expect clara.post("{second}/accept", `{"revision":0}`).text_at("error") == "study_changed"
    expect clara.post("{first}/withdraw", `{"revision":0}`).text_at("error") == "study_changed"
    expect clara.post("{second}/accept", `{"revision":1}`).status() == 200
  })
}

test "when curators decide at once on one preview, just one gets through" with scenarios {
  with_study((clara, study) => {
    paths = ["A=B", "C=D", "E=F"].map(text => upload(clara, study, text))
    statuses = simulate(only: [], () => tasks.map_index(3, at => {
      decision = if at == 0 { "withdraw" } else { "accept" }
      clara.post("{paths[at]}/{decision}", `{"revision":0}`).status()
    }))

    expect statuses.sorted() == [200, 409, 409]
    expect clara.get(study).int_at("revision") == 1
  })
}

// Previews and makes a decision, and expects both replies to have these lists of coins.
fn expect_coins(curator: TestClient, decision: Str, added: Str, removed: Str) {
  for path in ["{decision}/preview", "{decision}"] {
    reply = curator.post(path, "\{}")
    expect reply.json_at("changes.added_coins") == added
    expect reply.json_at("changes.removed_coins") == removed
  }
}

fn unjudged(reply: Reply, counts: Str) -> (Int, Int) {
  (reply.int_at("{counts}.unjudged_fronts"), reply.int_at("{counts}.unjudged_backs"))
}

test "a decision names the coins that it brings in and takes out, so a slip shows" with scenarios {
  with_study((clara, study) => {
    (first, slip) = (upload(clara, study, "RÖ-1=RÖ-2 RÖ-2=RÖ-3"), upload(clara, study, "RÖ-1!RÖ–3"))
    expect_coins(clara, "{first}/accept", added: `["RÖ-1","RÖ-2","RÖ-3"]`, removed: "[]")
    expect_coins(clara, "{slip}/accept", added: `["RÖ–3"]`, removed: "[]")
    expect_coins(clara, "{first}/withdraw", added: "[]", removed: `["RÖ-2","RÖ-3"]`)
    summary = clara.get(study)
    expect summary.int_at("counts.coins") == 2 and unjudged(summary, "counts") == (0, 2)

    (unwanted, mixed) = (upload(clara, study, "RÖ-1=X"), upload(clara, study, "Ö=a Z!9/back 10=Z"))
    expect_coins(clara, "{unwanted}/withdraw", added: "[]", removed: "[]")
    expect_coins(clara, "{mixed}/accept", added: `["10","9","Z","a","Ö"]`, removed: "[]")
  })
}

test "a side is unjudged until an accepted judgment of either verdict names it" with scenarios {
  with_study((clara, study) => {
    path = "{upload(clara, study, "A=B B!C C=D/back")}/accept/preview"
    whole = clara.post(path, "\{}")
    expect ["coins", "front_dies", "back_dies"].map(it => whole.int_at("changes.after.{it}"))
      == [4, 3, 3]

    (body, added, sides) = each(
      ("\{}", `["A","B","C","D"]`, (1, 2)),
      (`{"leave_out":[1]}`, `["A","B","C","D"]`, (2, 2)),
      (`{"leave_out":[2]}`, `["A","B","C"]`, (0, 3)),
    )

    preview = clara.post(path, body)
    expect preview.json_at("changes.added_coins") == added
    expect preview.json_at("changes.removed_coins") == "[]"
    expect unjudged(preview, "changes.before") == (0, 0)
    expect unjudged(preview, "changes.after") == sides
  })
}
