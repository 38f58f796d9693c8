import ./model { judged }
import ./state { Retraction, Signature }

test "a batch fits until the stored batches and retractions have taken the uploads' share" {
  var saved = State.new()
  (batch, limit) = (judged("A=B"), 16_000)
  for study in ["one", "two"] {
    check_fits(saved, batch, limit)
    saved.judgments.insert((study, "first"), batch)
  }

  expect check_fits(saved, batch, limit) fails error.Error { status: 507, .. }
  check_fits(saved, batch, none)
  check_fits(saved, batch, limit + 6_000)

  signature = Signature { member: "clara", at: Moment.epoch() }
  saved.retractions.insert(("one", "first", 0), Retraction { signature, revision: 2, reason: none })
  expect check_fits(saved, batch, limit + 6_000) fails error.Error { status: 507, .. }
}
