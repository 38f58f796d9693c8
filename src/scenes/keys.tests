// Writes that are repeated under an idempotency key. faults.tests repeats them after crashes.
import server/scenarios
import ./cabinet { add_accepted, refusal, retracting, try_restore, upload, with_study }

test "a refused write runs again under its key, and a saved one only after a day" with scenarios {
  with_study((clara, study) => {
    (p, q) = (add_accepted(clara, study, "A=B"), upload(clara, study, "A!B"))
    expect clara.post("{q}/accept", retracting([(p, 0)]).finish()).status() == 200
    keyed = clara.with_header("idempotency-key", "k1")
    expect refusal(try_restore(keyed, study, [(p, 0)])) == "409 contradictions"

    expect clara.post("{q}/withdraw", "\{}").status() == 200
    done = try_restore(keyed, study, [(p, 0)])
    expect done.status() == 200 and done.int_at("revision") == 4
    expect try_restore(keyed, study, [(p, 0)]).body == done.body
    expect refusal(try_restore(keyed, study, [(q, 0)])) == "409 key_reused"

    scenarios.move_clock(24h - 1m)
    expect try_restore(keyed, study, [(p, 0)]).body == done.body
    expect clara.get(study).int_at("revision") == 4

    scenarios.move_clock(2m)
    expect refusal(try_restore(keyed, study, [(p, 0)])) == "409 not_restorable"
  })
}
