// Writes that are repeated under an idempotency key. faults.tests repeats them after crashes.
import server/scenarios
import ../model { judged }
import ./cabinet {
  add_accepted, add_member, invite, join, log_in, refusal, retracting, try_restore, try_upload,
  upload, with_server, with_study,
}

test "a refused write runs again under its key, and a saved one only after a day" with scenarios {
  with_study((clara, study) => {
    (p, q) = (add_accepted(clara, study, "A=B"), upload(clara, study, "A!B"))
    expect clara.post("{q}/accept", retracting([(p, 0)]).finish()).status() == 200
    keyed = clara.with_header("idempotency-key", "k1")
    expect refusal(try_restore(keyed, study, [(p, 0)])) == "409 contradictions"

    expect clara.post("{q}/withdraw", "\{}").status() == 200
    done = try_restore(keyed, study, [(p, 0)])
    expect done.status() == 200 and done.int_at("revision") == 4
    expect try_restore(keyed, study, [(p, 0)]).body == done.body
    expect refusal(try_restore(keyed, study, [(q, 0)])) == "409 key_reused"

    scenarios.move_clock(24h - 1m)
    expect try_restore(keyed, study, [(p, 0)]).body == done.body
    expect clara.get(study).int_at("revision") == 4

    scenarios.move_clock(2m)
    expect refusal(try_restore(keyed, study, [(p, 0)])) == "409 not_restorable"
  })
}

test "each member's keys are their own" with scenarios {
  with_study((clara, study) => {
    senders = [clara, add_member(clara, "rita")].map(it => it.with_header("idempotency-key", "k1"))
    firsts = senders.map(sender => try_upload(sender, study, judged("A=B")))
    expect firsts.all(reply => reply.status() == 201)
    expect firsts[0].text_at("id") != firsts[1].text_at("id")
    for at, sender in senders {
      repeat = try_upload(sender, study, judged("A=B"))
      expect repeat.status() == 201 and repeat.body == firsts[at].body
    }

    expect clara.get("{study}/batches").int_at("batches.size") == 2
  })
}

test "a repeated invitation gets no code, and leaves the first one good" with scenarios {
  with_server(() => {
    keyed = log_in("clara").with_header("idempotency-key", "k2")
    invitation = invite(keyed, "otto", "researcher")
    expect invitation.status() == 201
    expect refusal(invite(keyed, "otto", "researcher")) == "409 already_done"
    expect join(invitation, "otto").status() == 204
  })
}
