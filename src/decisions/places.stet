// The lists of judgments that a request gives, to retract or to restore.
import error
import ../judgments { Place }
import ../state { State }

const max_places = 1_000

// Whether the list isn't too long, and the study has a judgment at each of its places.
pub spec fn are_in_study(saved: State, study: Text, listed: [Place]) -> Bool {
  listed.size <= 1_000 and every it in listed {
    saved.batches.row((study, it.batch)) is some(batch) and 0 <= it.index < batch.size
  }
}

// These two fail with 400, and give `field` as the list's name.
pub fn check_not_empty(listed: [Place], field: Str) {
  if listed.is_empty() {
    fail error.with_field(error.bad_request("must have a judgment"), field)
  }
}

pub fn check_in_study(saved: State, study: Str, listed: [Place], field: Str) {
  claim succeeds == are_in_study(saved, study, listed)

  if listed.size > max_places {
    fail error.with_field(error.bad_request("must have at most {max_places} judgments"), field)
  }

  for it in listed {
    if not (saved.batches.read((study, it.batch), batch => batch.size) is some(size)
        and 0 <= it.index < size) {
      fail error.with_field(error.bad_request("has a judgment that isn't in the study"), field)
    }
  }
}
