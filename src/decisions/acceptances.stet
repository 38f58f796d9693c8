// Accepting a pending batch, which may also retract judgments that stand in its way.
import error
import json { Json }
import ../judgments { Judgment, Place }
import ../revisions { is_current, is_next_revision, is_revision, revise }
import ../state { Acceptance, Batch, BatchKey, Retraction, Signature, State }
import ./answers { Answer, Gathered }
import ./retractions { are_retracted, check_retracting, save_retractions }

// `leave_out` has the indexes of judgments that aren't to be accepted.
pub data Accepting is Json {
  leave_out: List<Size> = [],
  retract: List<Place> = [],
  reason: Text?,
  revision: Int?,
}

spec fn may_accept(saved: State, key: BatchKey, wanted: Accepting) -> Bool {
  is_current(saved, key.0, wanted.revision)
    and saved.judgments.row(key) is not none
    and saved.batches.row(key) is some(batch)
    and batch.accepted is none
    and batch.withdrawn is none
    and retractions.are_allowed(saved, key.0, wanted.retract, wanted.reason)
    and every index in wanted.leave_out { index < batch.size }
}

// Whether a judgment would be accepted once this batch was, less those left out or retracted.
spec fn would_accept(
  saved: State,
  key: BatchKey,
  wanted: Accepting,
  place: Place,
  judgment: Judgment,
) -> Bool {
  (saved.is_accepted_at(key.0, place, judgment) and not wanted.retract.has(place))
    or (place.batch == key.1
      and saved.is_pending_or_accepted_at(key.0, place, judgment)
      and not wanted.leave_out.has(place.index))
}

// Works out what accepting a batch would do. `from` is the number of contradictions to skip.
pub fn weigh_acceptance(saved: State, key: BatchKey, wanted: Accepting, from: Size) -> Answer {
  claim succeeds == may_accept(saved, key, wanted)
  claim if succeeds {
    result.foresees_adding(
      saved,
      key.0,
      from,
      (place, it) => would_accept(saved, key, wanted, place, it),
    ) and is_revision(saved, key.0, result.revision)
  }

  (study, id) = key
  batch = saved.batch(key)
  if batch.status() is not :pending {
    fail error.conflict("That batch is already {batch.status()}.", code: "not_pending")
  }

  if wanted.leave_out.any(index => index >= batch.size) {
    fail error.with_field(error.bad_request("has an index that isn't in the batch"), "leave_out")
  }

  revision = check_retracting(saved, study, wanted.retract, wanted.reason, wanted.revision)
  before = saved.accepted(study)
  gone = Set.of(wanted.retract)
  var after = before.without(place => gone.has(place))
  prove every place in after.places { place.batch != id } by {
    if after.places.find(place) is some(at) { prove after.has(place, after.judgments[at]) }
  }

  if not saved.retracted_in(key).is_empty() { panic("only an accepted judgment is retracted") }

  // The batch goes last however early it was uploaded, which settles the order of contradictions.
  after.add(id, saved.judgments_of(key), wanted.leave_out)
  spec compared = Gathered { before, after }
  prove every place: Place, judgment: Judgment {
    compared.after.has(place, judgment) == would_accept(saved, key, wanted, place, judgment)
  }

  answers.for_adding(revision, before, after, from)
}

// Accepts a batch, unless the answer has contradictions.
pub fn accept_batch(
  edit saved: State,
  key: BatchKey,
  wanted: Accepting,
  signature: Signature,
) -> Answer {
  claim succeeds == may_accept(old saved, key, wanted)
  claim if succeeds {
    result.foresees_adding(
      old saved,
      key.0,
      0,
      (place, it) => would_accept(old saved, key, wanted, place, it),
    )
  }

  claim if fails or result.contradictions is not none { identical(saved, old saved) }
  claim if succeeds { is_revision(saved, key.0, result.revision) }
  claim if succeeds and result.contradictions is none {
    is_next_revision(old saved, saved, key.0, result.revision)
      and saved.batches.differs_only_at(old saved.batches, key)
      and saved.batches.row(key) is some(batch)
      and batch.accepted is not none
      and batch.withdrawn is none
      and identical(saved.restorations, old saved.restorations)
  }

  claim if succeeds and result.contradictions is none {
    are_retracted(
      old saved,
      saved,
      key.0,
      wanted.retract,
      signature,
      result.revision,
      wanted.reason,
    )
  }

  claim if succeeds and result.contradictions is none {
    saved.keeps_apart(key.0) and every study: Text, place: Place, judgment: Judgment {
      saved.is_accepted_at(study, place, judgment)
        == if study == key.0 {
          would_accept(old saved, key, wanted, place, judgment)
        } else {
          (old saved).is_accepted_at(study, place, judgment)
        }
    }
  }

  answer = weigh_acceptance(saved, key, wanted, 0)
  if answer.contradictions is not none { return answer }
  left_out = Set.of(wanted.leave_out).keys().sorted()
  prove every index: Size { left_out.has(index) == wanted.leave_out.has(index) }
  reason = retractions.read_reason(wanted.reason)
  saved.batches.put(key, Batch { ..saved.batch(key), accepted: Acceptance { signature, left_out } })
  revision = revise(edit saved, key.0)
  save_retractions(edit saved, key.0, wanted.retract, Retraction { signature, revision, reason })
  proof answers.apart_unless_contradicted(saved, key.0)
  Answer { ..answer, revision }
}
