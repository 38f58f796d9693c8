// Taking back single judgments, which a decision may do by itself or while it accepts a batch.
import error
import ./judgments { Place }
import ./places
import ./state { NewTitle, Retraction, Signature, State, Title }

// Whether the judgment at this place was accepted, and still is.
pub spec fn is_retractable(saved: State, study: Text, it: Place) -> Bool {
  saved.batches.row((study, it.batch)) is some(batch)
    and batch.withdrawn is none
    and batch.accepted is some(acceptance)
    and (every index in acceptance.left_out { index != it.index })
    and saved.retractions.row((study, it.batch, it.index)) is none
}

pub spec fn are_allowed(saved: State, study: Text, named: [Place], reason: Text?) -> Bool {
  places.are_in_study(saved, study, named)
    and (every it in named { is_retractable(saved, study, it) })
    and if reason is some(given) { NewTitle.of(given) is not none }
}

pub fn read_reason(reason: Text?) -> Title? {
  error.check_field(
    "reason",
    NewTitle.of(try reason),
    "must be 1 to 200 characters of visible text, with no control characters",
  )
}

// Fails with 409 at the first of these judgments that isn't accepted.
pub fn check_accepted(saved: State, study: Str, named: [Place]) {
  proved require places.are_in_study(saved, study, named)
  claim succeeds == every it in named { is_retractable(saved, study, it) }

  for it in named {
    batch = saved.batch((study, it.batch))
    if batch.status() is not :accepted
        or batch.left_out().has(Size(it.index))
        or saved.retractions.has((study, it.batch, it.index)) {
      // The batch exists, so its id is one that this server made, and is safe to log.
      message = error.any_text("Judgment {it.index} of batch {it.batch} isn't accepted.")
      fail error.conflict(message, code: "not_accepted")
    }
  }
}

// Whether each of these judgments now has this record, and every other has what it had.
pub spec fn are_recorded(
  before: State,
  after: State,
  study: Text,
  named: [Place],
  signature: Signature,
  revision: Int,
  reason: Text?,
) -> Bool {
  every of_study: Text, batch: Text, index: Int {
    now = after.retractions.row((of_study, batch, index))
    if of_study == study and named.has(Place { batch, index }) {
      now is some(made)
        and made.signature == signature
        and made.revision == revision
        and made.reason == reason
    } else {
      now == before.retractions.row((of_study, batch, index))
    }
  }
}

pub fn record(edit saved: State, study: Str, named: [Place], made: Retraction) {
  claim are_recorded(old saved, saved, study, named, made.signature, made.revision, made.reason)

  for it in named { saved.retractions.put((study, it.batch, it.index), made) }
}
