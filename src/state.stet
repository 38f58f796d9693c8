// The stored data, and the rules that every change to it has to pass.
import error
import json { Json }
import unicode
import server/saved_state { Tx }
import server/store
import ./connection
import ./contradictions { is_contradicted }
import ./evidence { Evidence }
import ./judgments { Judgment, Place }
import ./room

// A head curator comes from the settings or is invited by another, and can shut out a curator.
pub table Role | rank: Int {
  researcher   | 0
  curator      | 1
  head_curator | 2
}

pub Role is Json

// `State.rules` tells a curator by rank alone.
claim every role: Role {
  (role.rank >= Role.curator.rank) == (role is :curator | :head_curator)
}

pub type Title = Text where 1 <= it.char_count() <= 200

// This is apart from `Title`, so that rows with older titles can still be read.
pub type NewTitle = Title where is_legible(it), "must be visible text with no control characters"

// Whether a title has something to see, and no control character. `is_unsafe_to_print` would refuse
// too much, such as the direction marks in a Hebrew title.
fn is_legible(title: Str) -> Bool {
  title.chars.any(c => not c.is_space() and not unicode.is_default_ignorable(c))
    and not title.chars.any(c => c is '\u{0}'..='\u{1f}' | '\u{7f}'..='\u{9f}')
}

// A title that was stored before this rule may stay.
fn is_well_titled(was: Title?, now: Title?) -> Bool {
  title = now else return true
  now == was or is_legible(title)
}

// The coins of one mint, and all that has been said about their dies. `revision` counts the
// decisions on its batches.
pub data Study { title: Title, revision: Int = 0 }

// Who did something, by their member id, and when.
pub data Signature { member: Text, at: Moment }

pub fn signature(tx: Tx) -> Signature { Signature { member: tx.user_id, at: tx.now } }

// `left_out` has the indexes of the batch's judgments that weren't accepted, in order.
pub data Acceptance { signature: Signature, left_out: List<Size> }

// One upload. `size` is its number of judgments.
pub data Batch {
  title: Title,
  size: Size,
  uploaded: Signature,
  accepted: Acceptance? = none,
  withdrawn: Signature? = none,
}

pub type Status = pending | accepted | withdrawn
pub Status is Json

pub fn Batch.status(self) -> Status {
  if @withdrawn is not none { :withdrawn } else if @accepted is none { :pending } else { :accepted }
}

pub fn Batch.left_out(self) -> List<Size> { @accepted?.left_out else [] }

// A study's id, and then the batch's.
pub type BatchKey = (Text, Text)

// A study's id, a batch's, and then an index in that batch.
pub type JudgmentKey = (Text, Text, Int)

// That an accepted judgment was taken back. `revision` is the one that the decision made.
pub data Retraction { signature: Signature, revision: Int, reason: Title? }

// A judgment's key, and then the revision that its restoration made.
pub type RestorationKey = (Text, Text, Int, Int)

// That a retracted judgment was put back, with the record of the retraction that this undid.
pub data Restoration { signature: Signature, undone: Retraction }

pub type State {
  pub studies: store.Table<Text, Study> = store.Table(),
  pub batches: store.Table<BatchKey, Batch> = store.Table(),

  // These are apart from their batch, so that a decision on it doesn't write them again.
  pub judgments: store.Table<BatchKey, List<Judgment>, store.InMemory, room.Sizes> = store.Table(),

  // These are apart too, so that working through a study doesn't read all of their reasons.
  pub retractions: store.Table<JudgmentKey, Retraction> = store.Table(),

  // A retraction moves here when it's undone, so the table above has just those in force.
  // This one grows without end, so it's on disk. Having a table there also keeps the replies to
  // idempotency keys there, which would otherwise fill the memory.
  pub restorations: store.Table<RestorationKey, Restoration, store.OnDisk> = store.Table(),

  // For each invited member's id, that of the curator who gave them their latest code.
  pub inviters: store.Table<Text, Text> = store.Table(),

  // The id of the one head curator who can shut out any other member.
  pub readonly chief: Text? = none,
}

pub State is store.Tables

pub fn State.new() -> State { State {} }

pub fn State.appoint(edit self, chief: Str) { @chief = chief }

// These three fail with 404 if there's no such row.
pub fn State.study(self, id: Str) -> Study { error.found(@studies.get(id)) }
pub fn State.batch(self, key: BatchKey) -> Batch { error.found(@batches.get(key)) }

pub fn State.judgments_of(self, key: BatchKey) -> List<Judgment> {
  error.found(@judgments.get(key))
}

// The indexes of a batch's retracted judgments, in order.
pub fn State.retracted_in(self, key: BatchKey) -> List<Size> {
  claim every index: Size {
    result.has(index) == (@retractions.row((key.0, key.1, index)) is not none)
  }

  @retractions.all().under(key).keys().map(it => it.2)
}

// A study's batches that aren't withdrawn, oldest first. It may have any number that are, so this
// doesn't copy those.
pub fn State.live_batches(self, study: Str) -> List<(BatchKey, Batch)> {
  claim result.all_distinct(row => row.0)
  claim every (key, batch) in result {
    key.0 == study and batch.withdrawn is none and identical(@batches.row(key), some(batch))
  }

  claim every id: Text {
    if @batches.row((study, id)) is some(batch) and batch.withdrawn is none {
      any row in result { row.0.1 == id }
    }
  }

  var live = List<(BatchKey, Batch)>()
  for row in @batches.all().under(study) {
    invariant live.all_distinct(it => it.0)
    invariant every (key, batch) in live {
      key.0 == study
        and batch.withdrawn is none
        and identical(@batches.row(key), some(batch))
        and not _rest.rows_left().has(key)
    }

    invariant every id: Text {
      if @batches.row((study, id)) is some(batch) and batch.withdrawn is none {
        _rest.rows_left().has((study, id)) or any it in live { it.0.1 == id }
      }
    }

    if row.read(batch => batch.withdrawn is none) { live.push((row.key(), row.value())) }
  }

  live
}

// Whether this judgment was uploaded at `place`.
// These read the rows' own fields, and share no helper with the code that they describe.
pub spec fn State.was_uploaded_at(self, study: Text, place: Place, judgment: Judgment) -> Bool {
  @judgments.row((study, place.batch)) is some(judged) and judged.get(place.index) == judgment
}

// Whether it also isn't left out, retracted or withdrawn.
pub spec fn State.stands(self, study: Text, place: Place, judgment: Judgment) -> Bool {
  @was_uploaded_at(study, place, judgment)
    and @batches.row((study, place.batch)) is some(batch)
    and batch.withdrawn is none
    and not (batch.accepted is some(acceptance) and acceptance.left_out.has(place.index))
    and @retractions.row((study, place.batch, place.index)) is none
}

// Whether it also has been accepted.
pub spec fn State.accepts(self, study: Text, place: Place, judgment: Judgment) -> Bool {
  @stands(study, place, judgment) and @batches.row((study, place.batch))?.accepted is not none
}

pub spec fn State.is_accepted(self, study: Text, judgment: Judgment) -> Bool {
  any place: Place { @accepts(study, place, judgment) }
}

// Whether the list has a study's accepted judgments, and no others.
pub spec fn State.are_accepted(self, study: Text, listed: [Judgment]) -> Bool {
  every judgment: Judgment { listed.has(judgment) == @is_accepted(study, judgment) }
}

pub spec data Selection { judgments: List<Judgment> }

// Whether no chain of accepted judgments connects two coins that an accepted one calls different.
pub spec fn State.keeps_apart(self, study: Text) -> Bool {
  every some_of: Selection {
    if every judgment in some_of.judgments { @is_accepted(study, judgment) } {
      every judgment in some_of.judgments { not is_contradicted(some_of.judgments, judgment) }
    }
  }
}

pub proof fn new_state_keeps_apart(study: Text) { claim State {}.keeps_apart(study) }

// One list of all the accepted judgments settles it for every selection from them.
pub proof fn settled_by(state: State, study: Text, listed: [Judgment]) {
  require state.are_accepted(study, listed)
  claim state.keeps_apart(study)
    == every judgment in listed { not is_contradicted(listed, judgment) }

  prove every some_of: Selection, denial: Judgment {
    if (every judgment in some_of.judgments { listed.has(judgment) })
        and is_contradicted(some_of.judgments, denial) {
      is_contradicted(listed, denial)
    }
  } by {
    connection.kept_among_more(some_of.judgments, listed, denial.side, denial.a, denial.b)
  }
}

fn State.is_consistent(self, study: Str) -> Bool {
  claim result == @keeps_apart(study)

  accepted = @accepted(study)
  proof settled_by(self, study, accepted.judgments)
  contradictions.is_consistent(accepted.judgments)
}

// The judgments that a study's die groups rest on.
pub fn State.accepted(self, study: Str) -> Evidence {
  claim @are_accepted(study, result.judgments)
  claim result.has_no_repeats()
  claim every place: Place, judgment: Judgment {
    result.has(place, judgment) == @accepts(study, place, judgment)
  }

  found = @gather(study, status => status is :accepted)
  proof evidence.has_each_from_a_place(found)
  found
}

// The accepted judgments together with all that are pending.
pub fn State.standing(self, study: Str) -> Evidence {
  claim result.has_no_repeats()
  claim every place: Place, judgment: Judgment {
    result.has(place, judgment) == @stands(study, place, judgment)
  }

  @gather(study, _ => true)
}

// The judgments of the batches whose status is wanted, in the order of their places, without any
// that were left out, retracted or withdrawn.
fn State.gather(self, study: Str, is_wanted: fn(Status) -> Bool) -> Evidence {
  claim result.has_no_repeats()
  claim every place: Place, judgment: Judgment {
    result.has(place, judgment)
      == (@stands(study, place, judgment)
        and @batches.row((study, place.batch)) is some(batch)
        and is_wanted(batch.status()))
  }

  rows = @live_batches(study)
  var found = Evidence.new()
  for done, (key, batch) in rows {
    invariant every place in found.places {
      any at in 0..done { rows[at].0.1 == place.batch }
    }

    invariant every place: Place, judgment: Judgment {
      found.has(place, judgment)
        == (@stands(study, place, judgment) and any at in 0..done {
          rows[at].0.1 == place.batch and is_wanted(rows[at].1.status())
        })
    }

    if not is_wanted(batch.status()) { continue }
    judged = @judgments.get(key) else panic("a batch is saved with its judgments")
    found.add(key.1, judged, batch.left_out() + @retracted_in(key))
  }

  found
}

pub const database = saved_state.Database<State>.new()

// Any other change to a batch is a decision.
fn is_upload(was: Batch?, now: Batch?) -> Bool { was is none and now?.status() == :pending }

// A batch's life, in which `none` is before its upload.
table is_next(was: Status?, now: Status?) -> Bool {
  none            | some(:pending)                      => true
  some(:pending)  | some(:accepted) or some(:withdrawn) => true
  some(:accepted) | some(:withdrawn)                    => true
  _               | _                                   => false
}

// Whether a step in a batch's life is either as it was, or signed by whoever is making this change.
// The routes sign with `signature`, so this doesn't call it.
fn is_signed(was: Signature?, now: Signature?, tx: Tx) -> Bool {
  now == was or (now is some(signed) and signed.member == tx.user_id and signed.at == tx.now)
}

pub State is saved_state.Stored {
  keeps_members = true

  fn rules(before: State, after: State, edit tx: Tx) {
    // A new table won't compile until it's listed here.
    State { studies, batches, judgments, retractions, restorations, inviters: _, chief: _ } = after

    by_curator = studies.all_changes(before.studies, (_, _, _) => tx.role >= Role.curator.rank)
      and batches.all_changes(before.batches, (_, was, now) => {
        is_upload(was, now) or tx.role >= Role.curator.rank
      })
      and retractions.all_changes(before.retractions, (_, _, _) => tx.role >= Role.curator.rank)
      and restorations.all_changes(before.restorations, (_, _, _) => tx.role >= Role.curator.rank)

    kept_roles = tx.keeps_rule("only a curator changes a study or decides on a batch", by_curator)
    proved require kept_roles

    is_kept = judgments.all_old_rows(before.judgments, _ => false)
      and batches.all_changes(before.batches, (key, was, now) => {
        now is some(batch)
          and (was?.size == batch.size or judgments.read(key, list => list.size) == batch.size)
      })

    kept_judgments = tx.keeps_rule("uploaded judgments are never lost or altered", is_kept)
    proved require kept_judgments

    is_in_order = batches.all_changes(before.batches, (_, was, now) => {
      is_next(was?.status(), now?.status())
    })

    kept_order = tx.keeps_rule("a batch is accepted once, and withdrawing is final", is_in_order)
    proved require kept_order

    is_only_added_to = batches.all_changes(before.batches, (_, was, now) => {
      earlier = was else return true
      now is some(later)
        and (later.title, later.size, later.uploaded)
          == (earlier.title, earlier.size, earlier.uploaded)
        and (earlier.accepted is none or later.accepted == earlier.accepted)
    })

    kept_past =
      tx.keeps_rule("a batch's upload and acceptance are never rewritten", is_only_added_to)
    proved require kept_past

    is_attributed = batches.all_changes(before.batches, (_, was, now) => {
      is_signed(was?.uploaded, now?.uploaded, tx)
        and is_signed(was?.accepted?.signature, now?.accepted?.signature, tx)
        and is_signed(was?.withdrawn, now?.withdrawn, tx)
    })

    kept_names = tx.keeps_rule("nobody uploads or decides in another's name", is_attributed)
    proved require kept_names

    // A revision that came round again would let a stale preview pass for a fresh one.
    is_counted = batches.all_changes(before.batches, ((study, _), was, now) => {
      is_upload(was, now) or studies.get(study)?.revision != before.studies.get(study)?.revision
    })
      and studies.all_changes(before.studies, (_, was, now) => {
        earlier = was else return true
        now is some(later) and later.revision >= earlier.revision
      })

    kept_count =
      tx.keeps_rule("each decision gives its study a revision that it never had", is_counted)
    proved require kept_count

    are_legible = studies.all_changes(before.studies, (_, was, now) => {
      is_well_titled(was?.title, now?.title)
    })
      and batches.all_changes(before.batches, (_, was, now) => {
        is_well_titled(was?.title, now?.title)
      })

    kept_titles = tx.keeps_rule("a new title is legible", are_legible)
    proved require kept_titles

    // A retraction's record may only move, whole, into that of its restoration.
    are_only_moved = retractions.all_changes(before.retractions, ((study, id, index), was, now) => {
      earlier = was else return true
      now is none
        and studies.get(study) is some(revised)
        and restorations.get((study, id, index, revised.revision))?.undone == earlier
        and not before.restorations.has((study, id, index, revised.revision))
    })

    kept_retractions = tx.keeps_rule("a retraction is never lost or rewritten", are_only_moved)
    proved require kept_retractions

    were_accepted = retractions.all_changes(before.retractions, ((study, id, index), _, now) => {
      if now is none { return true }
      before.batches.get((study, id)) is some(batch)
        and batch.status() is :accepted
        and 0 <= index < batch.size
        and not batch.left_out().has(index)
    })

    kept_to_accepted = tx.keeps_rule("only an accepted judgment is retracted", were_accepted)
    proved require kept_to_accepted

    are_true = retractions.all_changes(before.retractions, ((study, _, _), _, now) => {
      made = now else return true
      is_signed(none, made.signature, tx)
        and studies.get(study)?.revision == made.revision
        and before.studies.get(study)?.revision != made.revision
        and is_well_titled(none, made.reason)
    })

    kept_record =
      tx.keeps_rule("a retraction has its maker, a new revision and no illegible reason", are_true)
    proved require kept_record

    are_final = restorations.all_old_rows(before.restorations, _ => false)
    kept_restorations = tx.keeps_rule("a restoration is never lost or rewritten", are_final)
    proved require kept_restorations

    were_retracted = restorations.all_changes(before.restorations, (key, _, now) => {
      (study, id, index, _) = key
      now is some(made)
        and before.retractions.get((study, id, index)) == made.undone
        and not retractions.has((study, id, index))
        and batches.read((study, id), batch => batch.status()) == :accepted
    })

    kept_to_retracted =
      tx.keeps_rule("a restoration undoes a retraction in an accepted batch", were_retracted)
    proved require kept_to_retracted

    are_signed = restorations.all_changes(before.restorations, (key, _, now) => {
      (study, _, _, revision) = key
      is_signed(none, now?.signature, tx)
        and studies.get(study)?.revision == revision
        and before.studies.get(study)?.revision != revision
    })

    kept_restorers = tx.keeps_rule("a restoration has its maker and a new revision", are_signed)
    proved require kept_restorers

    // Only accepting or restoring can bring in a contradiction, since taking judgments away joins
    // no groups. A study is tested once, however many of its judgments are restored.
    is_consistent = batches.all_changes(before.batches, ((study, _), _, now) => {
      now?.status() != :accepted or after.is_consistent(study)
    })
      and studies.all_changes(before.studies, (study, _, _) => {
        restorations.all_changes(before.restorations, (key, _, _) => key.0 != study)
          or after.is_consistent(study)
      })

    kept_apart =
      tx.keeps_rule("coins judged different are never in one accepted die group", is_consistent)
    proved require kept_apart

    // That only tests the studies that gained accepted judgments, so this covers every other.
    if not tx.skips_proof {
      proved require every study: Text {
        if before.keeps_apart(study) { after.keeps_apart(study) }
      }
    }
  }
}
