// These break each rule in `State.rules` on purpose. The routes never do, so nothing else would
// notice if a rule were weakened.
import ./model { judged }

fn signed(member: Str = "clara") -> Signature { Signature { member, at: Moment.epoch() } }

fn upload(edit state: State, id: Str, text: Str) {
  state.judgments.put(("study", id), judged(text))
  state.batches.put(("study", id), Batch {
    title: "Tray 1",
    size: judged(text).size,
    uploaded: signed(),
  })
}

fn revise(edit state: State) {
  expect state.studies.update("study", study => { study.revision += 1 })
}

// Edits a batch and gives its study a new revision, as a decision does.
fn decide(edit state: State, id: Str, change: fn(edit Batch)) {
  revise(edit state)
  expect state.batches.update(("study", id), change)
}

fn accept(edit state: State, id: Str, left_out: List<Size> = []) {
  decide(edit state, id, batch => {
    batch.accepted = Acceptance { signature: signed(), left_out }
  })
}

fn withdraw(edit state: State, id: Str) {
  decide(edit state, id, batch => { batch.withdrawn = signed() })
}

// Retracts a judgment as a decision does, except for what `change` does to the record.
fn retract_as(edit state: State, id: Str, index: Int, change: fn(edit Retraction)) {
  revise(edit state)
  revision = state.study("study").revision
  var retraction = Retraction { signature: signed(), revision, reason: "Die break differs" }
  change(edit retraction)
  state.retractions.put(("study", id, index), retraction)
}

fn retract(edit state: State, id: Str, index: Int) {
  retract_as(edit state, id, index, _ => {})
}

// Restores a judgment as a decision does, except for what `change` does to the record.
fn restore_as(edit state: State, id: Str, index: Int, change: fn(edit Restoration)) {
  revise(edit state)
  undone = state.retractions.get(("study", id, index)) else panic("it isn't retracted")
  var restoration = Restoration { signature: signed(), undone }
  change(edit restoration)
  state.retractions.remove(("study", id, index))
  state.restorations.put(latest_key(state, id, index), restoration)
}

fn restore(edit state: State, id: Str, index: Int) {
  restore_as(edit state, id, index, _ => {})
}

fn latest_key(state: State, id: Str, index: Int) -> RestorationKey {
  ("study", id, index, state.study("study").revision)
}

// Starts from a study with an accepted batch, a pending one that contradicts it, one that was
// withdrawn, one that was turned down, one with a judgment left out and another retracted for the
// second time, and one whose retracted judgments contradict the first.
// Returns the first rule that Clara's edit breaks.
fn broken_rule(role: Role, make_edit: fn(edit State)) -> Text? {
  var before = State {}
  before.studies.put("study", Study { title: "Carnuntum" })
  upload(edit before, "old", "A=B A!C")
  accept(edit before, "old")
  upload(edit before, "new", "C=D B=C")
  upload(edit before, "withdrawn", "X=Y")
  accept(edit before, "withdrawn")
  withdraw(edit before, "withdrawn")
  upload(edit before, "turned down", "Y=Z")
  withdraw(edit before, "turned down")
  upload(edit before, "mended", "P=Q Q=R R=S")
  accept(edit before, "mended", [0])
  retract(edit before, "mended", 1)
  restore(edit before, "mended", 1)
  retract(edit before, "mended", 1)
  upload(edit before, "replaced", "A!B A=C")
  accept(edit before, "replaced")
  for index in [0, 1] { retract(edit before, "replaced", index) }

  var after = copy before, tx = saved_state.fake_tx("clara", Moment.epoch(), role.rank)
  make_edit(edit after)
  saved_state.run_rules(before, after, edit tx)
  tx.broken_rule.map(name => "{name}")
}

fn is_allowed(role: Role, make_edit: fn(edit State)) -> Bool {
  broken_rule(role, make_edit) is none
}

// This names the rule, so that a test can't pass just because its edit breaks another.
fn breaks(rule: Str, make_edit: fn(edit State)) -> Bool {
  broken_rule(:head_curator, make_edit) is some(name) and name.contains(rule)
}

test "a researcher can upload, but only a curator decides" {
  role = each(Role.all)
  is_curator = role is not :researcher
  expect is_allowed(role, state => upload(edit state, "more", "A=C"))
  expect is_allowed(role, state => accept(edit state, "new", [1])) == is_curator
  expect is_allowed(role, state => withdraw(edit state, each("old", "new"))) == is_curator
  expect is_allowed(role, state => retract(edit state, "old", 0)) == is_curator
  expect is_allowed(role, state => restore(edit state, "mended", 1)) == is_curator
  expect is_allowed(role, state => state.studies.put("two", Study { title: "Two" })) == is_curator
}

test "not even a curator can save a contradiction" {
  expect breaks("judged different", state => accept(edit state, "new"))
  expect breaks("judged different", state => accept(edit state, "new", [0]))
}

test "not even a curator can alter or remove what was uploaded" {
  expect breaks("never lost", state => upload(edit state, "new", "C=D B=E"))
  expect breaks("never lost", state => state.judgments.remove(("study", "new")))
  expect breaks("never lost", state => {
    revise(edit state)
    state.batches.remove(("study", "new"))
  })
}

test "a batch is saved with all of its judgments" {
  batch = Batch { title: "Tray 1", size: 2, uploaded: signed() }
  expect breaks("never lost", state => state.batches.put(("study", "more"), batch))
  expect breaks("never lost", state => {
    upload(edit state, "more", "E=F")
    state.batches.put(("study", "more"), batch)
  })

  expect breaks("never lost", state => decide(edit state, "old", old_batch => {
    old_batch.size = 1
  }))
}

test "a withdrawn batch can't come back, or be withdrawn again" {
  id = each("withdrawn", "turned down")
  expect breaks("is final", state => decide(edit state, id, batch => { batch.withdrawn = none }))
  expect breaks("is final", state => accept(edit state, id, [0]))
  expect breaks("is final", state => {
    decide(edit state, id, batch => { batch.withdrawn = signed("carl") })
  })
}

test "a batch is accepted once, and only after its upload" {
  expect breaks("accepted once", state => accept(edit state, "old", [1]))
  expect breaks("accepted once", state => {
    decide(edit state, "old", batch => { batch.accepted = none })
  })

  expect breaks("accepted once", state => {
    upload(edit state, "more", "E=F")
    accept(edit state, "more")
  })
}

test "a decision can't rewrite a batch's past" {
  rewrite = each(0..4)
  expect breaks("never rewritten", state => {
    withdraw(edit state, "old")
    decide(edit state, "old", batch => match rewrite {
      0 => batch.title = "Tray 2"
      1 => batch.uploaded = signed("rita")
      2 => batch.accepted = Acceptance { signature: signed(), left_out: [1] }
      else => batch.accepted = none
    })
  })
}

test "nobody can sign for someone else" {
  expect breaks("another's name", state => {
    upload(edit state, "more", "E=F")
    decide(edit state, "more", batch => { batch.uploaded = signed("rita") })
  })

  forged = Acceptance { signature: signed("carl"), left_out: [1] }
  expect breaks("another's name", state => {
    decide(edit state, "new", batch => { batch.accepted = forged })
  })

  expect breaks("another's name", state => {
    decide(edit state, "old", batch => { batch.withdrawn = signed("carl") })
  })
}

test "a decision can't leave the revision as it was" {
  expect breaks("revision", state => {
    study = state.study("study")
    withdraw(edit state, "old")
    state.studies.put("study", study)
  })
}

test "a study can't go back to an earlier revision, or be removed" {
  expect breaks("revision", state => state.studies.put("study", Study { title: "Carnuntum" }))
  expect breaks("revision", state => state.studies.remove("study"))
}

test "no change can give a study or a batch a title that's not legible" {
  title: Title = each(" ", "a\nb")
  expect breaks("legible", state => state.studies.put("two", Study { title }))
  expect breaks("legible", state => {
    expect state.studies.update("study", study => { study.title = title })
  })

  expect breaks("legible", state => {
    upload(edit state, "more", "E=F")
    decide(edit state, "more", batch => { batch.title = title })
  })
}

test "a retracted judgment of either verdict contradicts nothing" {
  expect is_allowed(:curator, state => {
    accept(edit state, "new")
    retract(edit state, "old", each(0, 1))
  })
}

test "a retraction can't be dropped, or made again" {
  expect breaks("a retraction is never lost", state => retract(edit state, "mended", 1))
  expect breaks("a retraction is never lost", state => {
    withdraw(edit state, "mended")
    state.retractions.remove(("study", "mended", 1))
  })
}

test "no change can retract a judgment that isn't accepted" {
  (id, index) =
    each(("new", 0), ("withdrawn", 0), ("mended", 0), ("none", 0), ("old", 2), ("old", -1))
  expect breaks("only an accepted", state => retract(edit state, id, index))
}

test "a retraction's record can't be false" {
  forgery = each(0..4)
  expect breaks("its maker", state => retract_as(edit state, "old", 0, made => match forgery {
    0 => made.signature.member = "carl"
    1 => made.signature.at += 1s
    2 => made.revision += 1
    else => made.reason = " "
  }))

  expect breaks("a new revision", state => {
    study = state.study("study")
    retract_as(edit state, "old", 0, made => { made.revision = study.revision })
    state.studies.put("study", study)
  })
}

test "restoring can't rewrite the retraction that it undoes" {
  forgery = each(0..4)
  expect breaks("a retraction is never lost", state => {
    restore_as(edit state, "mended", 1, made => match forgery {
      0 => made.undone.signature.member = "carl"
      1 => made.undone.signature.at += 1s
      2 => made.undone.revision += 1
      else => made.undone.reason = none
    })
  })
}

test "a restoration can't be removed or rewritten" {
  expect breaks("a restoration is never lost", state => {
    state.restorations.remove(state.restorations.all().keys()[0])
  })

  expect breaks("a restoration is never lost", state => {
    key = state.restorations.all().keys()[0]
    expect state.restorations.update(key, made => { made.undone.reason = none })
  })
}

test "no change can record a restoration that doesn't bring its judgment back" {
  expect breaks("undoes a retraction", state => {
    withdraw(edit state, "mended")
    restore(edit state, "mended", 1)
  })

  // These are left out, still retracted, and accepted all along.
  index = each(0, 1, 2)
  expect breaks("undoes a retraction", state => {
    revise(edit state)
    made = Restoration { signature: signed(), undone: state.retractions.all().values()[0] }
    state.restorations.put(latest_key(state, "mended", index), made)
  })
}

test "a restoration's record can't be false" {
  forged = each(signed("carl"), Signature { ..signed(), at: Moment.epoch() + 1s })
  expect breaks("a restoration has its maker", state => {
    restore_as(edit state, "mended", 1, made => { made.signature = forged })
  })

  expect breaks("a restoration has its maker and a new revision", state => {
    expect state.studies.update("study", study => { study.revision -= 1 })
    restore(edit state, "mended", 1)
  })
}

test "no change can restore a judgment that has since been contradicted" {
  expect breaks("judged different", state => restore(edit state, "replaced", each(0, 1)))
}
