// Putting back judgments that were retracted.
import error
import json { Json }
import ../evidence { Evidence }
import ../judgments { Judgment, Place }
import ../revisions { check_revision, is_current, is_next_revision, is_revision, revise }
import ../state { Restoration, Signature, State }
import ./answers { Answer }
import ./places

pub data Restoring is Json { restore: List<Place> = [], revision: Int? }

spec fn may_restore(saved: State, study: Text, wanted: Restoring) -> Bool {
  is_current(saved, study, wanted.revision)
    and wanted.restore.size > 0
    and places.are_in_study(saved, study, wanted.restore)
    and every it in wanted.restore { is_restorable(saved, study, it) }
}

// Whether a judgment is accepted already, or was uploaded at one of the places that are named.
spec fn is_accepted_or_named(
  saved: State,
  study: Text,
  named: [Place],
  place: Place,
  judgment: Judgment,
) -> Bool {
  saved.is_accepted_at(study, place, judgment)
    or (named.has(place) and saved.was_uploaded_at(study, place, judgment))
}

// Works out what restoring some judgments would do. They may contradict each other, or what has
// been accepted since they were retracted. `from` is the number of contradictions to skip.
pub fn weigh_restoration(saved: State, study: Str, wanted: Restoring, from: Size) -> Answer {
  claim succeeds == may_restore(saved, study, wanted)
  claim if succeeds {
    result.foresees_adding(
      saved,
      study,
      from,
      (place, it) => is_accepted_or_named(saved, study, wanted.restore, place, it),
    )
      and is_revision(saved, study, result.revision)
      and every it in wanted.restore { was_accepted(saved, study, it) }
  }

  _ = saved.study(study)
  places.check_not_empty(wanted.restore, "restore")
  places.check_in_study(saved, study, wanted.restore, "restore")
  revision = check_revision(saved, study, wanted.revision)
  check_restorable(saved, study, wanted.restore)
  before = saved.accepted(study)
  prove every place in before.places { not wanted.restore.has(place) } by {
    if before.places.find(place) is some(at) { prove before.has(place, before.judgments[at]) }
  }

  after = before.merged_with(uploaded_at(saved, study, wanted.restore))
  answers.for_adding(revision, before, after, from)
}

// Restores some judgments, unless the answer has contradictions.
pub fn restore_judgments(
  edit saved: State,
  study: Str,
  wanted: Restoring,
  signature: Signature,
) -> Answer {
  claim succeeds == may_restore(old saved, study, wanted)
  claim if succeeds {
    result.foresees_adding(
      old saved,
      study,
      0,
      (place, it) => is_accepted_or_named(old saved, study, wanted.restore, place, it),
    ) and is_revision(saved, study, result.revision)
  }

  claim if fails or result.contradictions is not none { identical(saved, old saved) }
  claim if succeeds and result.contradictions is none {
    are_restored(old saved, saved, study, wanted.restore, signature, result.revision)
      and identical(saved.batches, old saved.batches)
      and is_next_revision(old saved, saved, study, result.revision)
  }

  // It brings back the judgments that it names, and no others.
  claim if succeeds and result.contradictions is none {
    every of_study: Text, place: Place, judgment: Judgment {
      saved.is_accepted_at(of_study, place, judgment)
        == if of_study == study {
          is_accepted_or_named(old saved, study, wanted.restore, place, judgment)
        } else {
          (old saved).is_accepted_at(of_study, place, judgment)
        }
    }
  }

  // Whatever was accepted meanwhile, no coins that are judged different end up in one die group.
  claim if succeeds and result.contradictions is none { saved.keeps_apart(study) }

  answer = weigh_restoration(saved, study, wanted, 0)
  if answer.contradictions is not none { return answer }
  revision = revise(edit saved, study)
  save_restorations(edit saved, study, wanted.restore, signature, revision)
  prove every place: Place, judgment: Judgment {
    saved.is_accepted_at(study, place, judgment)
      == is_accepted_or_named(old saved, study, wanted.restore, place, judgment)
  }

  proof answers.apart_unless_contradicted(saved, study)
  Answer { ..answer, revision }
}

spec fn is_restorable(saved: State, study: Text, it: Place) -> Bool {
  saved.retractions.row((study, it.batch, it.index)) is not none
    and saved.batches.row((study, it.batch)) is some(batch)
    and batch.withdrawn is none
}

// Whether its batch was accepted, and didn't leave it out.
spec fn was_accepted(saved: State, study: Text, it: Place) -> Bool {
  saved.batches.row((study, it.batch))?.accepted is some(acceptance)
    and every index in acceptance.left_out { index != it.index }
}

// Fails with 409 at the first of these judgments that isn't retracted, or whose batch is withdrawn.
fn check_restorable(saved: State, study: Str, named: [Place]) {
  proved require places.are_in_study(saved, study, named)
  claim succeeds == every it in named { is_restorable(saved, study, it) }
  claim if succeeds {
    every it in named { was_accepted(saved, study, it) }
  }

  for it in named {
    batch = saved.batch((study, it.batch))
    if batch.status() is :withdrawn or not saved.retractions.has((study, it.batch, it.index)) {
      why: LogLine = if batch.status() is :withdrawn { "is withdrawn" } else { "isn't retracted" }

      // The batch exists, so its id is one that this server made, and is safe to log.
      message = error.any_text("Judgment {it.index} of batch {it.batch} {why}.")
      fail error.conflict(message, code: "not_restorable")
    }

    if batch.status() is :pending or batch.left_out().has(Size(it.index)) {
      panic("only an accepted judgment is retracted")
    }
  }
}

// The judgments that were uploaded at these places, once each and in the order of their places.
fn uploaded_at(saved: State, study: Str, named: [Place]) -> Evidence {
  claim result.has_no_repeats() and every place in result.places { named.has(place) }
  claim every place: Place, judgment: Judgment {
    result.has(place, judgment)
      == (named.has(place) and saved.was_uploaded_at(study, place, judgment))
  }

  in_order = Set.of(named).keys().sorted()
  var found = Evidence.new()
  for done, place in in_order {
    invariant found.places == in_order[..done]
    invariant every at: Place, judgment: Judgment {
      found.has(at, judgment)
        == (in_order[..done].has(at) and saved.was_uploaded_at(study, at, judgment))
    }

    judgment = saved.judgments.read((study, place.batch), judged => judged[place.index])
      else panic("a batch is saved with its judgments")
    found.push(place, judgment)
  }

  found
}

// Whether each of these judgments' retractions has moved into a new restoration, with this
// signature and revision, and every other record of either kind is as it was.
spec fn are_restored(
  before: State,
  after: State,
  study: Text,
  named: [Place],
  signature: Signature,
  revision: Int,
) -> Bool {
  (every of_study: Text, batch: Text, index: Int {
    now = after.retractions.row((of_study, batch, index))
    if of_study == study and named.has(Place { batch, index }) {
      now is none
    } else {
      now == before.retractions.row((of_study, batch, index))
    }
  })
    and every of_study: Text, batch: Text, index: Int, at: Int {
      was = before.restorations.row((of_study, batch, index, at))
      now = after.restorations.row((of_study, batch, index, at))
      if of_study == study and named.has(Place { batch, index }) and at == revision {
        was is none
          and now is some(made)
          and made.signature == signature
          and before.retractions.row((study, batch, index)) == made.undone
      } else {
        now == was
      }
    }
}

fn save_restorations(
  edit saved: State,
  study: Str,
  named: [Place],
  signature: Signature,
  revision: Int,
) {
  proved require every it in named {
    saved.retractions.row((study, it.batch, it.index)) is not none
  }

  claim are_restored(old saved, saved, study, named, signature, revision)

  for it in named {
    // If it's listed twice, its retraction has already moved.
    undone = saved.retractions.get((study, it.batch, it.index)) else continue
    saved.retractions.remove((study, it.batch, it.index))
    saved.restorations.insert((study, it.batch, it.index, revision), Restoration {
      signature,
      undone,
    })
  }
}
