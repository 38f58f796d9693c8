// Withdrawing a batch.
import server/scenarios
import ./cabinet { add_accepted, add_member, upload, with_study }

test "withdrawing splits a group only where nothing else connects it" with scenarios {
  with_study((clara, study) => {
    rita = add_member(clara, "rita")
    (first, second) = (upload(rita, study, "A=B B=C C=D"), upload(rita, study, "A=C B=D/back"))
    for batch in [first, second] { expect clara.post("{batch}/accept", "\{}").status() == 200 }
    expect rita.post("{first}/withdraw", "\{}").status() == 403

    withdrawn = clara.post("{first}/withdraw", "\{}")
    expect withdrawn.int_at("changes.before.front_dies") == 1
    expect withdrawn.int_at("changes.after.front_dies") == 3
    expect withdrawn.text_at("changes.added_chains.0.pairings.1.front") == "A"
    expect withdrawn.json_at("changes.added_chains.0.pairings.1.coins") == `["C"]`

    shown = rita.get(first)
    expect shown.text_at("batch.withdrawn.by") == "clara" and shown.int_at("judgments.size") == 3
    expect clara.post("{first}/withdraw", "\{}").text_at("error") == "already_withdrawn"
    expect clara.post("{first}/accept", "\{}").text_at("error") == "not_pending"
  })
}

test "withdrawing a batch clears the way for one that contradicts it" with scenarios {
  with_study((clara, study) => {
    (first, second) = (add_accepted(clara, study, "A=B"), upload(clara, study, "A!B"))
    expect clara.post("{second}/accept", "\{}").status() == 409
    expect clara.post("{first}/withdraw", "\{}").int_at("changes.after.coins") == 0
    expect clara.post("{second}/accept", "\{}").int_at("changes.after.front_dies") == 2
  })
}
