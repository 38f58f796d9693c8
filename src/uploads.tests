import tasks
import ./state { Signature, Study }

test "a study takes judgments up to its limit, whatever other studies hold" {
  var saved = State.new()
  uploaded = Signature { member: "rita", at: Moment.epoch() }
  for study in ["one", "two"] {
    saved.studies.insert(study, Study { title: "Carnuntum" })
    saved.batches.insert((study, "first"), Batch { title: "Tray 1", size: 3, uploaded })
  }

  check_study_size(saved, "one", 2, 5)
  expect check_study_size(saved, "one", 3, 5) fails error.Error { status: 409, .. }

  expect saved.batches.update(("one", "first"), batch => { batch.withdrawn = uploaded })
  check_study_size(saved, "one", 5, 5)
}

// Any number of batches can be uploaded to one study, so long as they're withdrawn.
test "a study's withdrawn batches take none of a request's memory" {
  var saved = State.new()
  signature = Signature { member: "rita", at: Moment.epoch() }
  batch = Batch { title: "🪙".repeat(200), size: 1, uploaded: signature, withdrawn: signature }
  saved.studies.insert("one", Study { title: "Carnuntum" })
  for number in 0..5_000 { saved.batches.insert(("one", "{number}"), batch) }

  limits = tasks.Limits { memory: 256 << 10 }
  expect tasks.isolated(limits, () => saved.accepted("one").judgments.size) == 0
  tasks.isolated(limits, () => check_study_size(saved, "one", 5, 5))
}
