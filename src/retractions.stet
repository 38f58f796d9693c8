// Taking back single judgments, which a decision may do by itself or while it accepts a batch.
import error
import ./evidence { Evidence, Source }
import ./judgments { Judgment }
import ./state { NewTitle, Retraction, Signature, State, Title }

const max_named = 1_000

// A judgment as a request names it. Unlike a `Source`, there may be no such judgment.
pub data Named { batch: Text, index: Int }

pub spec fn names(named: [Named], source: Source) -> Bool {
  named.has(Named { batch: source.batch, index: source.index })
}

pub fn sources(named: [Named]) -> List<Source> {
  claim every source: Source { result.has(source) == names(named, source) }

  named.map(it => Source { batch: it.batch, index: it.index })
}

pub spec fn are_uploaded(saved: State, study: Text, named: [Named]) -> Bool {
  every it in named {
    saved.batches.row((study, it.batch)) is some(batch) and 0 <= it.index < batch.size
  }
}

// Whether an uploaded judgment was accepted, and still is.
pub spec fn is_in_force(saved: State, study: Text, it: Named) -> Bool {
  saved.batches.row((study, it.batch)) is some(batch)
    and batch.withdrawn is none
    and batch.accepted is some(acceptance)
    and (every index in acceptance.left_out { index != it.index })
    and saved.retractions.row((study, it.batch, it.index)) is none
}

pub spec fn are_allowed(saved: State, study: Text, named: [Named], reason: Text?) -> Bool {
  named.size <= 1_000
    and are_uploaded(saved, study, named)
    and (every it in named { is_in_force(saved, study, it) })
    and if reason is some(given) { NewTitle.of(given) is not none }
}

// Fails with 400 if the list is too long, or names a judgment that the study doesn't have.
pub fn check_uploaded(saved: State, study: Str, named: [Named], field: Str) {
  claim succeeds == (named.size <= max_named and are_uploaded(saved, study, named))

  if named.size > max_named {
    fail error.with_field(error.bad_request("must have at most {max_named} judgments"), field)
  }

  for it in named {
    if not (saved.batches.read((study, it.batch), batch => batch.size) is some(size)
        and 0 <= it.index < size) {
      fail error.with_field(error.bad_request("has a judgment that isn't in the study"), field)
    }
  }
}

pub fn read_reason(reason: Text?) -> Title? {
  error.check_field(
    "reason",
    NewTitle.of(try reason),
    "must be 1 to 200 characters of visible text, with no control characters",
  )
}

// Fails with 409 at the first of these judgments that isn't accepted.
pub fn check_accepted(saved: State, study: Str, named: [Named]) {
  proved require are_uploaded(saved, study, named)
  claim succeeds == every it in named { is_in_force(saved, study, it) }

  for it in named {
    batch = saved.batch((study, it.batch))
    if batch.status() is not :accepted
        or batch.left_out().has(Size(it.index))
        or saved.retractions.has((study, it.batch, it.index)) {
      // The batch exists, so its id is one that this server made, and is safe to log.
      message = error.any_text("Judgment {it.index} of batch {it.batch} isn't accepted.")
      fail error.conflict(message, code: "not_accepted")
    }
  }
}

// The judgments that would be left if these were retracted.
pub fn remaining(accepted: Evidence, named: [Named]) -> Evidence {
  claim if accepted.has_no_repeats() { result.has_no_repeats() }
  claim every source: Source, judgment: Judgment {
    result.has(source, judgment) == (accepted.has(source, judgment) and not names(named, source))
  }

  accepted.without(sources(named))
}

// Whether each of these judgments now has this record, and every other has what it had.
pub spec fn are_recorded(
  before: State,
  after: State,
  study: Text,
  named: [Named],
  signature: Signature,
  revision: Int,
  reason: Text?,
) -> Bool {
  every of_study: Text, batch: Text, index: Int {
    now = after.retractions.row((of_study, batch, index))
    if of_study == study and named.has(Named { batch, index }) {
      now is some(made)
        and made.signature == signature
        and made.revision == revision
        and made.reason == reason
    } else {
      now == before.retractions.row((of_study, batch, index))
    }
  }
}

pub fn record(edit saved: State, study: Str, named: [Named], made: Retraction) {
  claim are_recorded(old saved, saved, study, named, made.signature, made.revision, made.reason)

  for it in named { saved.retractions.put((study, it.batch, it.index), made) }
}
