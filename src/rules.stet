// The rules that every change to the stored data has to pass. Each is checked before a save, and
// proved of every route. The numbers are those of NOTES.md.
part of state

pub State is saved_state.Stored {
  keeps_members = true

  fn rules(before: State, after: State, edit tx: Tx) {
    // A new table won't compile until it's listed here.
    State {
      studies: _,
      batches: _,
      judgments: _,
      retractions: _,
      restorations: _,
      inviters: _,
      chief: _,
    } = after

    var kept = tx.keeps_rule(
      "only a curator changes a study or decides on a batch",
      only_curators_decide(before, after, tx),
    )
    proved require kept

    kept = tx.keeps_rule(
      "uploaded judgments are never lost or altered",
      judgments_are_never_lost(before, after),
    )
    proved require kept

    kept = tx.keeps_rule(
      "a batch is accepted once, and withdrawing is final",
      batches_only_move_forward(before, after),
    )
    proved require kept

    kept = tx.keeps_rule(
      "a batch's upload and acceptance are never rewritten",
      batches_are_never_rewritten(before, after),
    )
    proved require kept

    kept = tx.keeps_rule(
      "nobody uploads or decides in another's name",
      batches_are_signed_truly(before, after, tx),
    )
    proved require kept

    kept = tx.keeps_rule(
      "each decision gives its study a revision that it never had",
      revisions_only_rise(before, after),
    )
    proved require kept

    kept = tx.keeps_rule("a new title is legible", new_titles_are_legible(before, after))
    proved require kept

    kept = tx.keeps_rule(
      "a retraction is never lost or rewritten",
      retractions_are_never_lost(before, after),
    )
    proved require kept

    kept = tx.keeps_rule(
      "only an accepted judgment is retracted",
      only_accepted_are_retracted(before, after),
    )
    proved require kept

    kept = tx.keeps_rule(
      "a retraction has its maker, a new revision and no illegible reason",
      retractions_are_recorded_truly(before, after, tx),
    )
    proved require kept

    kept = tx.keeps_rule(
      "a restoration is never lost or rewritten",
      restorations_are_never_lost(before, after),
    )
    proved require kept

    kept = tx.keeps_rule(
      "a restoration undoes a retraction in an accepted batch",
      only_retracted_are_restored(before, after),
    )
    proved require kept

    kept = tx.keeps_rule(
      "a restoration has its maker and a new revision",
      restorations_are_recorded_truly(before, after, tx),
    )
    proved require kept

    kept = tx.keeps_rule(
      "coins judged different are never in one accepted die group",
      different_coins_stay_apart(before, after),
    )
    proved require kept

    // That only tests the studies that gained accepted judgments, so this covers every other.
    if not tx.skips_proof {
      proved require every study: Text {
        if before.keeps_apart(study) { after.keeps_apart(study) }
      }
    }
  }
}

// Rule 4.
fn only_curators_decide(before: State, after: State, tx: Tx) -> Bool {
  is_curator = tx.role >= Role.curator.rank
  after.studies.all_changes(before.studies, (_, _, _) => is_curator)
    and after.batches.all_changes(
      before.batches,
      (_, was, now) => is_upload(was, now) or is_curator,
    )
    and after.retractions.all_changes(before.retractions, (_, _, _) => is_curator)
    and after.restorations.all_changes(before.restorations, (_, _, _) => is_curator)
}

// Any other change to a batch is a decision.
fn is_upload(was: Batch?, now: Batch?) -> Bool { was is none and now?.status() == :pending }

// Rule 5.
fn judgments_are_never_lost(before: State, after: State) -> Bool {
  after.judgments.all_old_rows(before.judgments, _ => false)
    and after.batches.all_changes(before.batches, (key, was, now) => {
      now is some(batch)
        and (was?.size == batch.size or after.judgments.read(key, list => list.size) == batch.size)
    })
}

// Rule 6.
fn batches_only_move_forward(before: State, after: State) -> Bool {
  after.batches.all_changes(before.batches, (_, was, now) => {
    is_next(was?.status(), now?.status())
  })
}

// A batch's life, in which `none` is before its upload.
table is_next(was: Status?, now: Status?) -> Bool {
  none            | some(:pending)                      => true
  some(:pending)  | some(:accepted) or some(:withdrawn) => true
  some(:accepted) | some(:withdrawn)                    => true
  _               | _                                   => false
}

// Rule 8.
fn batches_are_never_rewritten(before: State, after: State) -> Bool {
  after.batches.all_changes(before.batches, (_, was, now) => {
    earlier = was else return true
    now is some(later)
      and (later.title, later.size, later.uploaded)
        == (earlier.title, earlier.size, earlier.uploaded)
      and (earlier.accepted is none or later.accepted == earlier.accepted)
  })
}

// Rule 8.
fn batches_are_signed_truly(before: State, after: State, tx: Tx) -> Bool {
  after.batches.all_changes(before.batches, (_, was, now) => {
    is_signed(was?.uploaded, now?.uploaded, tx)
      and is_signed(was?.accepted?.signature, now?.accepted?.signature, tx)
      and is_signed(was?.withdrawn, now?.withdrawn, tx)
  })
}

// Whether a signature is either as it was, or that of whoever is making this change. The routes
// sign with `signature`, so this doesn't call it.
fn is_signed(was: Signature?, now: Signature?, tx: Tx) -> Bool {
  now == was or (now is some(signed) and signed.member == tx.user_id and signed.at == tx.now)
}

// Rule 9. A revision that came round again would let a stale preview pass for a fresh one.
fn revisions_only_rise(before: State, after: State) -> Bool {
  after.batches.all_changes(before.batches, ((study, _), was, now) => {
    is_upload(was, now) or after.studies.get(study)?.revision != before.studies.get(study)?.revision
  })
    and after.studies.all_changes(before.studies, (_, was, now) => {
      earlier = was else return true
      now is some(later) and later.revision >= earlier.revision
    })
}

// Rule 10.
fn new_titles_are_legible(before: State, after: State) -> Bool {
  after.studies.all_changes(before.studies, (_, was, now) => {
    is_well_titled(was?.title, now?.title)
  })
    and after.batches.all_changes(before.batches, (_, was, now) => {
      is_well_titled(was?.title, now?.title)
    })
}

// A title that was stored before this rule may stay.
fn is_well_titled(was: Title?, now: Title?) -> Bool {
  title = now else return true
  now == was or is_legible(title)
}

// Rule 8. A retraction's record may only move, whole, into that of its restoration.
fn retractions_are_never_lost(before: State, after: State) -> Bool {
  after.retractions.all_changes(before.retractions, ((study, id, index), was, now) => {
    earlier = was else return true
    now is none
      and after.studies.get(study) is some(revised)
      and after.restorations.get((study, id, index, revised.revision))?.undone == earlier
      and not before.restorations.has((study, id, index, revised.revision))
  })
}

// Rule 7.
fn only_accepted_are_retracted(before: State, after: State) -> Bool {
  after.retractions.all_changes(before.retractions, ((study, id, index), _, now) => {
    if now is none { return true }
    before.batches.get((study, id)) is some(batch)
      and batch.status() is :accepted
      and 0 <= index < batch.size
      and not batch.left_out().has(index)
  })
}

// Rules 8, 9 and 10.
fn retractions_are_recorded_truly(before: State, after: State, tx: Tx) -> Bool {
  after.retractions.all_changes(before.retractions, ((study, _, _), _, now) => {
    made = now else return true
    is_signed(none, made.signature, tx)
      and after.studies.get(study)?.revision == made.revision
      and before.studies.get(study)?.revision != made.revision
      and is_well_titled(none, made.reason)
  })
}

// Rule 8.
fn restorations_are_never_lost(before: State, after: State) -> Bool {
  after.restorations.all_old_rows(before.restorations, _ => false)
}

// Rule 7.
fn only_retracted_are_restored(before: State, after: State) -> Bool {
  after.restorations.all_changes(before.restorations, ((study, id, index, _), _, now) => {
    now is some(made)
      and before.retractions.get((study, id, index)) == made.undone
      and not after.retractions.has((study, id, index))
      and after.batches.read((study, id), batch => batch.status()) == :accepted
  })
}

// Rules 8 and 9.
fn restorations_are_recorded_truly(before: State, after: State, tx: Tx) -> Bool {
  after.restorations.all_changes(before.restorations, ((study, _, _, revision), _, now) => {
    is_signed(none, now?.signature, tx)
      and after.studies.get(study)?.revision == revision
      and before.studies.get(study)?.revision != revision
  })
}

// Rule 1. Only accepting or restoring can bring in a contradiction, since taking judgments away
// joins no groups. A study is tested once, however many of its judgments are restored.
fn different_coins_stay_apart(before: State, after: State) -> Bool {
  after.batches.all_changes(before.batches, ((study, _), _, now) => {
    now?.status() != :accepted or after.is_consistent(study)
  })
    and after.studies.all_changes(before.studies, (study, _, _) => {
      after.restorations.all_changes(before.restorations, (key, _, _) => key.0 != study)
        or after.is_consistent(study)
    })
}
