// The rules that every change to the stored data has to pass.
part of state

// A title that was stored before this rule may stay.
fn is_well_titled(was: Title?, now: Title?) -> Bool {
  title = now else return true
  now == was or is_legible(title)
}

// Any other change to a batch is a decision.
fn is_upload(was: Batch?, now: Batch?) -> Bool { was is none and now?.status() == :pending }

// A batch's life, in which `none` is before its upload.
table is_next(was: Status?, now: Status?) -> Bool {
  none            | some(:pending)                      => true
  some(:pending)  | some(:accepted) or some(:withdrawn) => true
  some(:accepted) | some(:withdrawn)                    => true
  _               | _                                   => false
}

// Whether a step in a batch's life is either as it was, or signed by whoever is making this change.
// The routes sign with `signature`, so this doesn't call it.
fn is_signed(was: Signature?, now: Signature?, tx: Tx) -> Bool {
  now == was or (now is some(signed) and signed.member == tx.user_id and signed.at == tx.now)
}

pub State is saved_state.Stored {
  keeps_members = true

  fn rules(before: State, after: State, edit tx: Tx) {
    // A new table won't compile until it's listed here.
    State { studies, batches, judgments, retractions, restorations, inviters: _, chief: _ } = after

    by_curator = studies.all_changes(before.studies, (_, _, _) => tx.role >= Role.curator.rank)
      and batches.all_changes(before.batches, (_, was, now) => {
        is_upload(was, now) or tx.role >= Role.curator.rank
      })
      and retractions.all_changes(before.retractions, (_, _, _) => tx.role >= Role.curator.rank)
      and restorations.all_changes(before.restorations, (_, _, _) => tx.role >= Role.curator.rank)

    kept_roles = tx.keeps_rule("only a curator changes a study or decides on a batch", by_curator)
    proved require kept_roles

    is_kept = judgments.all_old_rows(before.judgments, _ => false)
      and batches.all_changes(before.batches, (key, was, now) => {
        now is some(batch)
          and (was?.size == batch.size or judgments.read(key, list => list.size) == batch.size)
      })

    kept_judgments = tx.keeps_rule("uploaded judgments are never lost or altered", is_kept)
    proved require kept_judgments

    is_in_order = batches.all_changes(before.batches, (_, was, now) => {
      is_next(was?.status(), now?.status())
    })

    kept_order = tx.keeps_rule("a batch is accepted once, and withdrawing is final", is_in_order)
    proved require kept_order

    is_only_added_to = batches.all_changes(before.batches, (_, was, now) => {
      earlier = was else return true
      now is some(later)
        and (later.title, later.size, later.uploaded)
          == (earlier.title, earlier.size, earlier.uploaded)
        and (earlier.accepted is none or later.accepted == earlier.accepted)
    })

    kept_past =
      tx.keeps_rule("a batch's upload and acceptance are never rewritten", is_only_added_to)
    proved require kept_past

    is_attributed = batches.all_changes(before.batches, (_, was, now) => {
      is_signed(was?.uploaded, now?.uploaded, tx)
        and is_signed(was?.accepted?.signature, now?.accepted?.signature, tx)
        and is_signed(was?.withdrawn, now?.withdrawn, tx)
    })

    kept_names = tx.keeps_rule("nobody uploads or decides in another's name", is_attributed)
    proved require kept_names

    // A revision that came round again would let a stale preview pass for a fresh one.
    is_counted = batches.all_changes(before.batches, ((study, _), was, now) => {
      is_upload(was, now) or studies.get(study)?.revision != before.studies.get(study)?.revision
    })
      and studies.all_changes(before.studies, (_, was, now) => {
        earlier = was else return true
        now is some(later) and later.revision >= earlier.revision
      })

    kept_count =
      tx.keeps_rule("each decision gives its study a revision that it never had", is_counted)
    proved require kept_count

    are_legible = studies.all_changes(before.studies, (_, was, now) => {
      is_well_titled(was?.title, now?.title)
    })
      and batches.all_changes(before.batches, (_, was, now) => {
        is_well_titled(was?.title, now?.title)
      })

    kept_titles = tx.keeps_rule("a new title is legible", are_legible)
    proved require kept_titles

    // A retraction's record may only move, whole, into that of its restoration.
    are_only_moved = retractions.all_changes(before.retractions, ((study, id, index), was, now) => {
      earlier = was else return true
      now is none
        and studies.get(study) is some(revised)
        and restorations.get((study, id, index, revised.revision))?.undone == earlier
        and not before.restorations.has((study, id, index, revised.revision))
    })

    kept_retractions = tx.keeps_rule("a retraction is never lost or rewritten", are_only_moved)
    proved require kept_retractions

    were_accepted = retractions.all_changes(before.retractions, ((study, id, index), _, now) => {
      if now is none { return true }
      before.batches.get((study, id)) is some(batch)
        and batch.status() is :accepted
        and 0 <= index < batch.size
        and not batch.left_out().has(index)
    })

    kept_to_accepted = tx.keeps_rule("only an accepted judgment is retracted", were_accepted)
    proved require kept_to_accepted

    are_true = retractions.all_changes(before.retractions, ((study, _, _), _, now) => {
      made = now else return true
      is_signed(none, made.signature, tx)
        and studies.get(study)?.revision == made.revision
        and before.studies.get(study)?.revision != made.revision
        and is_well_titled(none, made.reason)
    })

    kept_record =
      tx.keeps_rule("a retraction has its maker, a new revision and no illegible reason", are_true)
    proved require kept_record

    are_final = restorations.all_old_rows(before.restorations, _ => false)
    kept_restorations = tx.keeps_rule("a restoration is never lost or rewritten", are_final)
    proved require kept_restorations

    were_retracted = restorations.all_changes(before.restorations, (key, _, now) => {
      (study, id, index, _) = key
      now is some(made)
        and before.retractions.get((study, id, index)) == made.undone
        and not retractions.has((study, id, index))
        and batches.read((study, id), batch => batch.status()) == :accepted
    })

    kept_to_retracted =
      tx.keeps_rule("a restoration undoes a retraction in an accepted batch", were_retracted)
    proved require kept_to_retracted

    are_signed = restorations.all_changes(before.restorations, (key, _, now) => {
      (study, _, _, revision) = key
      is_signed(none, now?.signature, tx)
        and studies.get(study)?.revision == revision
        and before.studies.get(study)?.revision != revision
    })

    kept_restorers = tx.keeps_rule("a restoration has its maker and a new revision", are_signed)
    proved require kept_restorers

    // Only accepting or restoring can bring in a contradiction, since taking judgments away joins
    // no groups. A study is tested once, however many of its judgments are restored.
    is_consistent = batches.all_changes(before.batches, ((study, _), _, now) => {
      now?.status() != :accepted or after.is_consistent(study)
    })
      and studies.all_changes(before.studies, (study, _, _) => {
        restorations.all_changes(before.restorations, (key, _, _) => key.0 != study)
          or after.is_consistent(study)
      })

    kept_apart =
      tx.keeps_rule("coins judged different are never in one accepted die group", is_consistent)
    proved require kept_apart

    // That only tests the studies that gained accepted judgments, so this covers every other.
    if not tx.skips_proof {
      proved require every study: Text {
        if before.keeps_apart(study) { after.keeps_apart(study) }
      }
    }
  }
}
