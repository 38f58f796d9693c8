// Accepting a batch. retractions.tests has the acceptances that also retract.
import tasks
import server/scenarios
import ./cabinet { add_member, upload, with_study }

test "a curator accepts a batch once, and gets the new counts and chains" with scenarios {
  with_study((clara, study) => {
    rita = add_member(clara, "rita")
    batch = upload(rita, study, "A=B B=C/back")
    expect rita.post("{batch}/accept", "\{}").status() == 403

    accepted = clara.post("{batch}/accept", "\{}")
    expect accepted.json_at("changes.after")
      == `{"coins":3,"front_dies":2,"back_dies":2,"pairings":3,"chains":1,`
        + `"unjudged_fronts":1,"unjudged_backs":1}`
    expect accepted.json_at("changes.added_chains.0.pairings.2")
      == `{"front":"C","back":"B","coins":["C"]}`
    expect rita.get(batch).text_at("batch.accepted.by") == "clara"
    expect clara.post("{batch}/accept", "\{}").text_at("error") == "not_pending"
  })
}

test "a contradiction is refused with its chain, and the rest can be accepted" with scenarios {
  with_study((clara, study) => {
    (first, second) = (upload(clara, study, "X=Y A!C A=B"), upload(clara, study, "C=D B=C"))
    expect clara.post("{first}/accept", `{"leave_out":[0]}`).status() == 200

    refused = clara.post("{second}/accept", "\{}")
    expect refused.status() == 409 and refused.int_at("contradictions.total") == 1
    cited = ["judgment", "chain.0", "chain.1"].map(part => {
      at = "contradictions.items.0.{part}"
      ("{study}/batches/{refused.text_at("{at}.batch")}", refused.int_at("{at}.index"))
    })

    expect cited == [(first, 1), (first, 2), (second, 1)]
    expect clara.get(second).text_at("batch.status") == "pending"

    expect clara.post("{second}/accept", `{"leave_out":[2]}`).status() == 400
    expect clara.post("{second}/accept", `{"leave_out":[1,1]}`).int_at("changes.after.front_dies")
      == 2
    expect clara.get(second).json_at("batch.left_out") == "[1]"
  })
}

test "when curators accept clashing batches at once, just one is refused" with scenarios {
  with_study((clara, study) => {
    paths = ["A=B", "B=C", "A!C"].map(text => upload(clara, study, text))
    statuses = simulate(only: [], () => {
      tasks.map_index(3, at => clara.post("{paths[at]}/accept", "\{}").status())
    })

    expect statuses.sorted() == [200, 200, 409]
  })
}
