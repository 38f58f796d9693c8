// Taking back single judgments, which a decision may do by itself or while it accepts a batch.
import error
import json { Json }
import ../judgments { Place }
import ../revisions { check_revision, is_current, is_next_revision, is_revision, revise }
import ../state { NewTitle, Retraction, Signature, State, Title }
import ./answers { Answer }
import ./places

pub data Retracting is Json { retract: List<Place> = [], reason: Text?, revision: Int? }

spec fn may_retract(saved: State, study: Text, wanted: Retracting) -> Bool {
  is_current(saved, study, wanted.revision)
    and wanted.retract.size > 0
    and are_allowed(saved, study, wanted.retract, wanted.reason)
}

// Works out what retracting some judgments would do.
pub fn weigh_retraction(saved: State, study: Str, wanted: Retracting) -> Answer {
  claim succeeds == may_retract(saved, study, wanted)
  claim if succeeds {
    result.foresees_removing(saved, study, place => wanted.retract.has(place))
      and is_revision(saved, study, result.revision)
  }

  _ = saved.study(study)
  places.check_not_empty(wanted.retract, "retract")
  revision = check_retracting(saved, study, wanted.retract, wanted.reason, wanted.revision)
  gone = Set.of(wanted.retract)
  answers.for_removing(revision, saved, study, place => gone.has(place))
}

pub fn retract_judgments(
  edit saved: State,
  study: Str,
  wanted: Retracting,
  signature: Signature,
) -> Answer {
  claim succeeds == may_retract(old saved, study, wanted)
  claim if succeeds {
    result.foresees_removing(old saved, study, place => wanted.retract.has(place))
  } else {
    identical(saved, old saved)
  }

  claim if succeeds {
    are_retracted(
      old saved,
      saved,
      study,
      wanted.retract,
      signature,
      result.revision,
      wanted.reason,
    )
      and identical(saved.batches, old saved.batches)
      and identical(saved.restorations, old saved.restorations)
      and is_next_revision(old saved, saved, study, result.revision)
  }

  // It takes away the judgments that it names and no others, so groups split and never join.
  claim if succeeds {
    answers.removes_just(old saved, saved, study, it => wanted.retract.has(it))
  }

  claim if succeeds {
    answers.only_splits(old saved, saved, study, it => wanted.retract.has(it))
  }

  answer = weigh_retraction(saved, study, wanted)
  reason = read_reason(wanted.reason)
  revision = revise(edit saved, study)
  save_retractions(edit saved, study, wanted.retract, Retraction { signature, revision, reason })
  proof answers.removing_only_splits(old saved, saved, study, it => wanted.retract.has(it))
  Answer { ..answer, revision }
}

// Whether the judgment at this place was accepted, and still is.
spec fn is_retractable(saved: State, study: Text, it: Place) -> Bool {
  saved.batches.row((study, it.batch)) is some(batch)
    and batch.withdrawn is none
    and batch.accepted is some(acceptance)
    and (every index in acceptance.left_out { index != it.index })
    and saved.retractions.row((study, it.batch, it.index)) is none
}

pub spec fn are_allowed(saved: State, study: Text, named: [Place], reason: Text?) -> Bool {
  places.are_in_study(saved, study, named)
    and (every it in named { is_retractable(saved, study, it) })
    and if reason is some(given) { NewTitle.of(given) is not none }
}

// Like `check_revision`, for a decision that can retract. Callers rely on the order of its
// refusals.
pub fn check_retracting(
  saved: State,
  study: Str,
  named: [Place],
  reason: Text?,
  expected: Int?,
) -> Int {
  places.check_in_study(saved, study, named, "retract")
  _ = read_reason(reason)
  revision = check_revision(saved, study, expected)
  check_retractable(saved, study, named)
  revision
}

pub fn read_reason(reason: Text?) -> Title? {
  error.check_field(
    "reason",
    NewTitle.of(try reason),
    "must be 1 to 200 characters of visible text, with no control characters",
  )
}

// Fails with 409 at the first of these judgments that isn't accepted.
fn check_retractable(saved: State, study: Str, named: [Place]) {
  proved require places.are_in_study(saved, study, named)
  claim succeeds == every it in named { is_retractable(saved, study, it) }

  for it in named {
    batch = saved.batch((study, it.batch))
    if batch.status() is not :accepted
        or batch.left_out().has(Size(it.index))
        or saved.retractions.has((study, it.batch, it.index)) {
      // The batch exists, so its id is one that this server made, and is safe to log.
      message = error.any_text("Judgment {it.index} of batch {it.batch} isn't accepted.")
      fail error.conflict(message, code: "not_accepted")
    }
  }
}

// Whether each of these judgments now has this record, and every other has what it had.
pub spec fn are_retracted(
  before: State,
  after: State,
  study: Text,
  named: [Place],
  signature: Signature,
  revision: Int,
  reason: Text?,
) -> Bool {
  every of_study: Text, batch: Text, index: Int {
    now = after.retractions.row((of_study, batch, index))
    if of_study == study and named.has(Place { batch, index }) {
      now is some(made)
        and made.signature == signature
        and made.revision == revision
        and made.reason == reason
    } else {
      now == before.retractions.row((of_study, batch, index))
    }
  }
}

pub fn save_retractions(edit saved: State, study: Str, named: [Place], made: Retraction) {
  claim are_retracted(old saved, saved, study, named, made.signature, made.revision, made.reason)

  for it in named { saved.retractions.put((study, it.batch, it.index), made) }
}
