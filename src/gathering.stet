// Which of a study's stored judgments count, and how they're gathered from its batches.
part of state

// A study's batches that aren't withdrawn, oldest first. It may have any number that are, so this
// doesn't copy those.
pub fn State.live_batches(self, study: Str) -> List<(BatchKey, Batch)> {
  claim result.all_distinct(row => row.0)
  claim every (key, batch) in result {
    key.0 == study and batch.withdrawn is none and identical(@batches.row(key), some(batch))
  }

  claim every id: Text {
    if @batches.row((study, id)) is some(batch) and batch.withdrawn is none {
      any row in result { row.0.1 == id }
    }
  }

  var live = List<(BatchKey, Batch)>()
  for row in @batches.all().under(study) {
    invariant live.all_distinct(it => it.0)
    invariant every (key, batch) in live {
      key.0 == study
        and batch.withdrawn is none
        and identical(@batches.row(key), some(batch))
        and not _rest.rows_left().has(key)
    }

    invariant every id: Text {
      if @batches.row((study, id)) is some(batch) and batch.withdrawn is none {
        _rest.rows_left().has((study, id)) or any it in live { it.0.1 == id }
      }
    }

    if row.read(batch => batch.withdrawn is none) { live.push((row.key(), row.value())) }
  }

  live
}

// Whether this judgment was uploaded at `place`.
// These read the rows' own fields, and share no helper with the code that they describe.
pub spec fn State.was_uploaded_at(self, study: Text, place: Place, judgment: Judgment) -> Bool {
  @judgments.row((study, place.batch)) is some(judged) and judged.get(place.index) == judgment
}

// Whether it also isn't left out, retracted or withdrawn.
pub spec fn State.is_pending_or_accepted_at(
  self,
  study: Text,
  place: Place,
  judgment: Judgment,
) -> Bool {
  @was_uploaded_at(study, place, judgment)
    and @batches.row((study, place.batch)) is some(batch)
    and batch.withdrawn is none
    and not (batch.accepted is some(acceptance) and acceptance.left_out.has(place.index))
    and @retractions.row((study, place.batch, place.index)) is none
}

// Whether its batch also has been accepted.
pub spec fn State.is_accepted_at(self, study: Text, place: Place, judgment: Judgment) -> Bool {
  @is_pending_or_accepted_at(study, place, judgment)
    and @batches.row((study, place.batch))?.accepted is not none
}

// Whether this judgment, or any copy of it, is accepted in the study.
pub spec fn State.is_accepted_anywhere(self, study: Text, judgment: Judgment) -> Bool {
  any place: Place { @is_accepted_at(study, place, judgment) }
}

// Whether the study's accepted judgments are just those in the list.
pub spec fn State.accepts_exactly(self, study: Text, listed: [Judgment]) -> Bool {
  every judgment: Judgment {
    listed.has(judgment) == @is_accepted_anywhere(study, judgment)
  }
}

pub spec data Selection { judgments: List<Judgment> }

// Whether no chain of accepted judgments connects two coins that an accepted one calls different.
pub spec fn State.keeps_apart(self, study: Text) -> Bool {
  every some_of: Selection {
    if every judgment in some_of.judgments { @is_accepted_anywhere(study, judgment) } {
      every judgment in some_of.judgments { not is_contradicted(some_of.judgments, judgment) }
    }
  }
}

pub proof fn new_state_keeps_apart(study: Text) { claim State {}.keeps_apart(study) }

// One list of all the accepted judgments settles it for every selection from them.
pub proof fn settled_by(state: State, study: Text, listed: [Judgment]) {
  require state.accepts_exactly(study, listed)
  claim state.keeps_apart(study)
    == every judgment in listed { not is_contradicted(listed, judgment) }

  prove every some_of: Selection, denial: Judgment {
    if (every judgment in some_of.judgments { listed.has(judgment) })
        and is_contradicted(some_of.judgments, denial) {
      is_contradicted(listed, denial)
    }
  } by {
    connection.kept_among_more(some_of.judgments, listed, denial.side, denial.a, denial.b)
  }
}

fn State.is_consistent(self, study: Str) -> Bool {
  claim result == @keeps_apart(study)

  accepted = @accepted(study)
  proof settled_by(self, study, accepted.judgments)
  contradictions.is_consistent(accepted.judgments)
}

// The judgments that a study's die groups rest on.
pub fn State.accepted(self, study: Str) -> Evidence {
  claim @accepts_exactly(study, result.judgments)
  claim result.has_no_repeats()
  claim every place: Place, judgment: Judgment {
    result.has(place, judgment) == @is_accepted_at(study, place, judgment)
  }

  found = @gather(study, status => status is :accepted)
  proof evidence.has_each_from_a_place(found)
  found
}

pub fn State.pending_and_accepted(self, study: Str) -> Evidence {
  claim result.has_no_repeats()
  claim every place: Place, judgment: Judgment {
    result.has(place, judgment) == @is_pending_or_accepted_at(study, place, judgment)
  }

  @gather(study, _ => true)
}

// The judgments of the batches whose status is wanted, in the order of their places, without any
// that were left out, retracted or withdrawn.
fn State.gather(self, study: Str, is_wanted: fn(Status) -> Bool) -> Evidence {
  claim result.has_no_repeats()
  claim every place: Place, judgment: Judgment {
    result.has(place, judgment)
      == (@is_pending_or_accepted_at(study, place, judgment)
        and @batches.row((study, place.batch)) is some(batch)
        and is_wanted(batch.status()))
  }

  rows = @live_batches(study)
  var found = Evidence.new()
  for done, (key, batch) in rows {
    invariant every place in found.places {
      any at in 0..done { rows[at].0.1 == place.batch }
    }

    invariant every place: Place, judgment: Judgment {
      found.has(place, judgment)
        == (@is_pending_or_accepted_at(study, place, judgment) and any at in 0..done {
          rows[at].0.1 == place.batch and is_wanted(rows[at].1.status())
        })
    }

    if not is_wanted(batch.status()) { continue }
    judged = @judgments.get(key) else panic("a batch is saved with its judgments")
    found.add(key.1, judged, batch.left_out() + @retracted_in(key))
  }

  found
}
