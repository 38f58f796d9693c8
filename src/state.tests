// These break each rule in `State.rules` on purpose. The routes never do, so nothing else would
// notice if a rule were weakened.
import ./model { judged }

fn signed() -> Signature { Signature { member: "clara", at: Moment.epoch() } }

fn upload(edit state: State, id: Str, text: Str) {
  state.judgments.put(("study", id), judged(text))
  state.batches.put(("study", id), Batch {
    title: "Tray 1",
    size: judged(text).size,
    uploaded: signed(),
  })
}

fn revise(edit state: State) {
  expect state.studies.update("study", study => { study.revision += 1 })
}

fn accept(edit state: State, id: Str, left_out: List<Size> = []) {
  revise(edit state)
  expect state.batches.update(("study", id), batch => {
    batch.accepted = Acceptance { signature: signed(), left_out }
  })
}

fn withdraw(edit state: State, id: Str) {
  revise(edit state)
  expect state.batches.update(("study", id), batch => { batch.withdrawn = signed() })
}

// Starts from a study with one accepted batch, and a pending one that contradicts it.
fn is_allowed(role: Role, make_edit: fn(edit State)) -> Bool {
  var before = State {}
  before.studies.put("study", Study { title: "Carnuntum" })
  upload(edit before, "old", "A=B A!C")
  accept(edit before, "old")
  upload(edit before, "new", "C=D B=C")

  var after = copy before, tx = saved_state.fake_tx("someone", Moment.epoch(), role.rank)
  make_edit(edit after)
  saved_state.run_rules(before, after, edit tx)
  tx.broken_rule is none
}

test "a researcher can upload, but only a curator decides" {
  role = each(Role.all)
  is_curator = role is not :researcher
  expect is_allowed(role, state => upload(edit state, "more", "A=C"))
  expect is_allowed(role, state => accept(edit state, "new", [1])) == is_curator
  expect is_allowed(role, state => withdraw(edit state, "old")) == is_curator
  expect is_allowed(role, state => state.studies.put("two", Study { title: "Two" })) == is_curator
}

test "not even a curator can save a contradiction" {
  expect not is_allowed(:head_curator, state => accept(edit state, "new"))
  expect not is_allowed(:head_curator, state => accept(edit state, "new", [0]))
}

test "not even a curator can alter or remove what was uploaded" {
  expect not is_allowed(:head_curator, state => upload(edit state, "new", "C=D B=E"))
  expect not is_allowed(:head_curator, state => state.judgments.remove(("study", "new")))
  expect not is_allowed(:head_curator, state => {
    revise(edit state)
    state.batches.remove(("study", "new"))
  })
}

test "a decision can't leave the revision as it was" {
  expect not is_allowed(:head_curator, state => {
    study = state.study("study")
    withdraw(edit state, "old")
    state.studies.put("study", study)
  })
}
