// Withdrawing a batch, which is also how a pending one is turned down.
import error
import json { Json }
import ../revisions { check_revision, is_current, is_next_revision, is_revision, revise }
import ../state { Batch, BatchKey, Signature, State }
import ./answers { Answer }

pub data Withdrawing is Json { revision: Int? }

spec fn may_withdraw(saved: State, key: BatchKey, wanted: Withdrawing) -> Bool {
  is_current(saved, key.0, wanted.revision)
    and saved.batches.row(key) is some(batch)
    and batch.withdrawn is none
}

// Works out what withdrawing a batch would do.
pub fn weigh_withdrawal(saved: State, key: BatchKey, wanted: Withdrawing) -> Answer {
  claim succeeds == may_withdraw(saved, key, wanted)
  claim if succeeds {
    result.foresees_removing(saved, key.0, place => place.batch == key.1)
      and is_revision(saved, key.0, result.revision)
  }

  (study, id) = key
  if saved.batch(key).status() is :withdrawn {
    fail error.conflict("That batch is already withdrawn.", code: "already_withdrawn")
  }

  revision = check_revision(saved, study, wanted.revision)
  answers.for_removing(revision, saved, study, place => place.batch == id)
}

pub fn withdraw_batch(
  edit saved: State,
  key: BatchKey,
  wanted: Withdrawing,
  signature: Signature,
) -> Answer {
  claim succeeds == may_withdraw(old saved, key, wanted)
  claim if succeeds {
    result.foresees_removing(old saved, key.0, place => place.batch == key.1)
  } else {
    identical(saved, old saved)
  }

  // The claims below are about what's accepted, so only this one covers a batch that was pending.
  claim if succeeds {
    is_next_revision(old saved, saved, key.0, result.revision)
      and saved.batches.differs_only_at(old saved.batches, key)
      and saved.batches.row(key)?.withdrawn is not none
      and identical(saved.retractions, old saved.retractions)
      and identical(saved.restorations, old saved.restorations)
  }

  // It takes away that batch's judgments and no others, so groups split and never join.
  claim if succeeds {
    answers.removes_just(old saved, saved, key.0, place => place.batch == key.1)
  }

  claim if succeeds {
    answers.only_splits(old saved, saved, key.0, place => place.batch == key.1)
  }

  answer = weigh_withdrawal(saved, key, wanted)
  saved.batches.put(key, Batch { ..saved.batch(key), withdrawn: signature })
  revision = revise(edit saved, key.0)
  proof answers.removing_only_splits(old saved, saved, key.0, place => place.batch == key.1)
  Answer { ..answer, revision }
}
