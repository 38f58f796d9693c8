// Putting back judgments that were retracted.
import error
import ./evidence { Evidence }
import ./judgments { Judgment, Place }
import ./places
import ./state { Restoration, Signature, State }

pub spec fn is_restorable(saved: State, study: Text, it: Place) -> Bool {
  saved.retractions.row((study, it.batch, it.index)) is not none
    and saved.batches.row((study, it.batch)) is some(batch)
    and batch.withdrawn is none
}

// Whether its batch was accepted, and didn't leave it out.
pub spec fn was_accepted(saved: State, study: Text, it: Place) -> Bool {
  saved.batches.row((study, it.batch))?.accepted is some(acceptance)
    and every index in acceptance.left_out { index != it.index }
}

// Fails with 409 at the first of these judgments that isn't retracted, or whose batch is withdrawn.
pub fn check_restorable(saved: State, study: Str, named: [Place]) {
  proved require places.are_in_study(saved, study, named)
  claim succeeds == every it in named { is_restorable(saved, study, it) }
  claim if succeeds {
    every it in named { was_accepted(saved, study, it) }
  }

  for it in named {
    batch = saved.batch((study, it.batch))
    if batch.status() is :withdrawn or not saved.retractions.has((study, it.batch, it.index)) {
      why: LogLine = if batch.status() is :withdrawn { "is withdrawn" } else { "isn't retracted" }

      // The batch exists, so its id is one that this server made, and is safe to log.
      message = error.any_text("Judgment {it.index} of batch {it.batch} {why}.")
      fail error.conflict(message, code: "not_restorable")
    }

    if batch.status() is :pending or batch.left_out().has(Size(it.index)) {
      panic("only an accepted judgment is retracted")
    }
  }
}

// The judgments that were uploaded at these places, once each and in the order of their places.
pub fn uploaded_at(saved: State, study: Str, named: [Place]) -> Evidence {
  claim result.has_no_repeats() and every place in result.places { named.has(place) }
  claim every place: Place, judgment: Judgment {
    result.has(place, judgment)
      == (named.has(place) and saved.was_uploaded_at(study, place, judgment))
  }

  in_order = Set.of(named).keys().sorted()
  var found = Evidence.new()
  for done, place in in_order {
    invariant found.places == in_order[..done]
    invariant every at: Place, judgment: Judgment {
      found.has(at, judgment)
        == (in_order[..done].has(at) and saved.was_uploaded_at(study, at, judgment))
    }

    judgment = saved.judgments.read((study, place.batch), judged => judged[place.index])
      else panic("a batch is saved with its judgments")
    found.push(place, judgment)
  }

  found
}

// Whether each of these judgments' retractions has moved into a new restoration, with this
// signature and revision, and every other record of either kind is as it was.
pub spec fn are_recorded(
  before: State,
  after: State,
  study: Text,
  named: [Place],
  signature: Signature,
  revision: Int,
) -> Bool {
  (every of_study: Text, batch: Text, index: Int {
    now = after.retractions.row((of_study, batch, index))
    if of_study == study and named.has(Place { batch, index }) {
      now is none
    } else {
      now == before.retractions.row((of_study, batch, index))
    }
  })
    and every of_study: Text, batch: Text, index: Int, at: Int {
      was = before.restorations.row((of_study, batch, index, at))
      now = after.restorations.row((of_study, batch, index, at))
      if of_study == study and named.has(Place { batch, index }) and at == revision {
        was is none
          and now is some(made)
          and made.signature == signature
          and before.retractions.row((study, batch, index)) == made.undone
      } else {
        now == was
      }
    }
}

pub fn record(edit saved: State, study: Str, named: [Place], signature: Signature, revision: Int) {
  proved require every it in named {
    saved.retractions.row((study, it.batch, it.index)) is not none
  }

  claim are_recorded(old saved, saved, study, named, signature, revision)

  for it in named {
    // If it's listed twice, its retraction has already moved.
    undone = saved.retractions.get((study, it.batch, it.index)) else continue
    saved.retractions.remove((study, it.batch, it.index))
    saved.restorations.insert((study, it.batch, it.index, revision), Restoration {
      signature,
      undone,
    })
  }
}
