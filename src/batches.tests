import ./state { Study }

test "a study takes judgments up to its limit, whatever other studies hold" {
  var saved = State.new()
  uploaded = Signature { member: "rita", at: Moment.epoch() }
  for study in ["one", "two"] {
    saved.studies.insert(study, Study { title: "Carnuntum" })
    saved.batches.insert((study, "first"), Batch { title: "Tray 1", size: 3, uploaded })
  }

  check_room(saved, "one", 2, 5)
  expect check_room(saved, "one", 3, 5) fails error.Error { status: 409, .. }

  expect saved.batches.update(("one", "first"), batch => { batch.withdrawn = uploaded })
  check_room(saved, "one", 5, 5)
}
