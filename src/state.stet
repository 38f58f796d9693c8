// The stored data. gathering.stet reads a study's judgments from it, and rules.stet has the rules
// that every change to it has to pass.
part gathering, rules

import error
import json { Json }
import unicode
import server/saved_state { Tx }
import server/store
import ./connection
import ./contradictions { is_contradicted }
import ./evidence { Evidence }
import ./judgments { Judgment, Place }
import ./room

// A head curator comes from the settings or is invited by another, and can shut out a curator.
pub table Role | rank: Int {
  researcher   | 0
  curator      | 1
  head_curator | 2
}

pub Role is Json

// `State.rules` tells a curator by rank alone.
claim every role: Role {
  (role.rank >= Role.curator.rank) == (role is :curator | :head_curator)
}

pub type Title = Text where 1 <= it.char_count() <= 200

// This is apart from `Title`, so that rows with older titles can still be read.
pub type NewTitle = Title where is_legible(it), "must be visible text with no control characters"

// Whether a title has something to see, and no control character. `is_unsafe_to_print` would refuse
// too much, such as the direction marks in a Hebrew title.
fn is_legible(title: Str) -> Bool {
  title.chars.any(c => not c.is_space() and not unicode.is_default_ignorable(c))
    and not title.chars.any(c => c is '\u{0}'..='\u{1f}' | '\u{7f}'..='\u{9f}')
}

// The coins of one mint, and all that has been said about their dies. `revision` counts the
// decisions on its batches.
pub data Study { title: Title, revision: Int = 0 }

// Who did something, by their member id, and when.
pub data Signature { member: Text, at: Moment }

pub fn signature(tx: Tx) -> Signature { Signature { member: tx.user_id, at: tx.now } }

// `left_out` has the indexes of the batch's judgments that weren't accepted, in order.
pub data Acceptance { signature: Signature, left_out: List<Size> }

// One upload. `size` is its number of judgments.
pub data Batch {
  title: Title,
  size: Size,
  uploaded: Signature,
  accepted: Acceptance? = none,
  withdrawn: Signature? = none,
}

pub type Status = pending | accepted | withdrawn
pub Status is Json

pub fn Batch.status(self) -> Status {
  if @withdrawn is not none { :withdrawn } else if @accepted is none { :pending } else { :accepted }
}

pub fn Batch.left_out(self) -> List<Size> { @accepted?.left_out else [] }

// A study's id, and then the batch's.
pub type BatchKey = (Text, Text)

// A study's id, a batch's, and then an index in that batch.
pub type JudgmentKey = (Text, Text, Int)

// That an accepted judgment was taken back. `revision` is the one that the decision made.
pub data Retraction { signature: Signature, revision: Int, reason: Title? }

// A judgment's key, and then the revision that its restoration made.
pub type RestorationKey = (Text, Text, Int, Int)

// That a retracted judgment was put back, with the record of the retraction that this undid.
pub data Restoration { signature: Signature, undone: Retraction }

pub type State {
  pub studies: store.Table<Text, Study> = store.Table(),
  pub batches: store.Table<BatchKey, Batch> = store.Table(),

  // These are apart from their batch, so that a decision on it doesn't write them again.
  pub judgments: store.Table<BatchKey, List<Judgment>, store.InMemory, room.Sizes> = store.Table(),

  // These are apart too, so that working through a study doesn't read all of their reasons.
  pub retractions: store.Table<JudgmentKey, Retraction> = store.Table(),

  // A retraction moves here when it's undone, so the table above has just those in force.
  // This one grows without end, so it's on disk. Having a table there also keeps the replies to
  // idempotency keys there, which would otherwise fill the memory.
  pub restorations: store.Table<RestorationKey, Restoration, store.OnDisk> = store.Table(),

  // For each invited member's id, that of the curator who gave them their latest code.
  pub inviters: store.Table<Text, Text> = store.Table(),

  // The id of the one head curator who can shut out any other member.
  pub readonly chief: Text? = none,
}

pub State is store.Tables

pub fn State.new() -> State { State {} }

pub fn State.appoint(edit self, chief: Str) { @chief = chief }

// These three fail with 404 if there's no such row.
pub fn State.study(self, id: Str) -> Study { error.found(@studies.get(id)) }
pub fn State.batch(self, key: BatchKey) -> Batch { error.found(@batches.get(key)) }

pub fn State.judgments_of(self, key: BatchKey) -> List<Judgment> {
  error.found(@judgments.get(key))
}

// The indexes of a batch's retracted judgments, in order.
pub fn State.retracted_in(self, key: BatchKey) -> List<Size> {
  claim every index: Size {
    result.has(index) == (@retractions.row((key.0, key.1, index)) is not none)
  }

  @retractions.all().under(key).keys().map(it => it.2)
}

pub const database = saved_state.Database<State>.new()
