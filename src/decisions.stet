// A curator's decisions, and previews of them. A preview takes the same body as its decision, and
// both get their answer from one function.
import error
import json { Json }
import server/http { Request, Response, SignedIn, Staff }
import server/verbs { Verbs }
import ./decisions/answers { Answer, Gathered }
import ./evidence { Report }
import ./judgments { Judgment, Place }
import ./pages { Offset }
import ./places
import ./queries { NoQuery, OnlyFrom }
import ./restorations
import ./retractions
import ./revisions { check_revision, is_current, is_next_revision, is_revision, revise }
import ./state { Acceptance, Batch, BatchKey, Retraction, Signature, State }
import ./turns

pub fn add_routes(edit router: http.Router<Text>) {
  router.write("POST /studies/:study/batches/:batch/accept", accept)
  router.read("POST /studies/:study/batches/:batch/accept/preview", preview_acceptance)
  router.write("POST /studies/:study/batches/:batch/withdraw", withdraw)
  router.read("POST /studies/:study/batches/:batch/withdraw/preview", preview_withdrawal)
  router.write("POST /studies/:study/retract", retract)
  router.read("POST /studies/:study/retract/preview", preview_retraction)
  router.write("POST /studies/:study/restore", restore)
  router.read("POST /studies/:study/restore/preview", preview_restoration)
}

// `leave_out` has the indexes of judgments that aren't to be accepted. With a `revision`, the
// request is refused unless the study is still at that one.
data Accepting is Json {
  leave_out: List<Size> = [],
  retract: List<Place> = [],
  reason: Text?,
  revision: Int?,
}

data Withdrawing is Json { revision: Int? }
data Retracting is Json { retract: List<Place> = [], reason: Text?, revision: Int? }
data Restoring is Json { restore: List<Place> = [], revision: Int? }

// Like `check_revision`, for a decision that can retract. Callers rely on the order of its
// refusals.
fn check_retracting(
  saved: State,
  study: Str,
  named: [Place],
  reason: Text?,
  expected: Int?,
) -> Int {
  places.check_in_study(saved, study, named, "retract")
  _ = retractions.read_reason(reason)
  revision = check_revision(saved, study, expected)
  retractions.check_accepted(saved, study, named)
  revision
}

spec fn may_accept(saved: State, key: BatchKey, wanted: Accepting) -> Bool {
  is_current(saved, key.0, wanted.revision)
    and saved.judgments.row(key) is not none
    and saved.batches.row(key) is some(batch)
    and batch.accepted is none
    and batch.withdrawn is none
    and retractions.are_allowed(saved, key.0, wanted.retract, wanted.reason)
    and every index in wanted.leave_out { index < batch.size }
}

// Whether a judgment would be accepted once this batch was, less those left out or retracted.
spec fn would_accept(
  saved: State,
  key: BatchKey,
  wanted: Accepting,
  place: Place,
  judgment: Judgment,
) -> Bool {
  (saved.is_accepted_at(key.0, place, judgment) and not wanted.retract.has(place))
    or (place.batch == key.1
      and saved.is_pending_or_accepted_at(key.0, place, judgment)
      and not wanted.leave_out.has(place.index))
}

// Works out what accepting a batch would do. `from` is the number of contradictions to skip.
fn weigh_acceptance(saved: State, key: BatchKey, wanted: Accepting, from: Size) -> Answer {
  claim succeeds == may_accept(saved, key, wanted)
  claim if succeeds {
    result.foresees_adding(
      saved,
      key.0,
      from,
      (place, it) => would_accept(saved, key, wanted, place, it),
    ) and is_revision(saved, key.0, result.revision)
  }

  (study, id) = key
  batch = saved.batch(key)
  if batch.status() is not :pending {
    fail error.conflict("That batch is already {batch.status()}.", code: "not_pending")
  }

  if wanted.leave_out.any(index => index >= batch.size) {
    fail error.with_field(error.bad_request("has an index that isn't in the batch"), "leave_out")
  }

  revision = check_retracting(saved, study, wanted.retract, wanted.reason, wanted.revision)
  before = saved.accepted(study)
  gone = Set.of(wanted.retract)
  var after = before.without(place => gone.has(place))
  prove every place in after.places { place.batch != id } by {
    if after.places.find(place) is some(at) { prove after.has(place, after.judgments[at]) }
  }

  if not saved.retracted_in(key).is_empty() { panic("only an accepted judgment is retracted") }
  after.add(id, saved.judgments_of(key), wanted.leave_out)
  spec compared = Gathered { before, after }
  prove compared.after.has_no_repeats() and saved.accepts_exactly(study, compared.before.judgments)
  prove every place: Place, judgment: Judgment {
    compared.after.has(place, judgment) == would_accept(saved, key, wanted, place, judgment)
  }

  answers.for_adding(revision, before, after, from)
}

spec fn may_withdraw(saved: State, key: BatchKey, wanted: Withdrawing) -> Bool {
  is_current(saved, key.0, wanted.revision)
    and saved.batches.row(key) is some(batch)
    and batch.withdrawn is none
}

// Works out what withdrawing a batch would do. Withdrawing a pending one is how it's turned down.
fn weigh_withdrawal(saved: State, key: BatchKey, wanted: Withdrawing) -> Answer {
  claim succeeds == may_withdraw(saved, key, wanted)
  claim if succeeds {
    result.foresees_removing(saved, key.0, place => place.batch == key.1)
      and is_revision(saved, key.0, result.revision)
  }

  (study, id) = key
  if saved.batch(key).status() is :withdrawn {
    fail error.conflict("That batch is already withdrawn.", code: "already_withdrawn")
  }

  revision = check_revision(saved, study, wanted.revision)
  answers.for_removing(revision, saved, study, place => place.batch == id)
}

// A preview's reply can take as much memory as working it out, so it's written within the turn.
fn preview_acceptance(
  _: SignedIn<Text>,
  request: Request,
  study: Str,
  batch: Str,
  _query: OnlyFrom,
  offset: Offset,
  wanted: Accepting,
) -> Response {
  turns.read(
    request,
    saved => http.json_of(200, weigh_acceptance(saved, (study, batch), wanted, offset.from)),
  )
}

fn preview_withdrawal(
  _: SignedIn<Text>,
  request: Request,
  study: Str,
  batch: Str,
  _query: OnlyFrom,
  wanted: Withdrawing,
) -> Response {
  turns.read(request, saved => http.json_of(200, weigh_withdrawal(saved, (study, batch), wanted)))
}

fn accept(
  curator: Staff<Text>,
  request: Request,
  study: Str,
  batch: Str,
  _query: NoQuery,
  wanted: Accepting,
) -> Response {
  key: BatchKey = (study, batch)
  turns.decide(request, curator, (saved, signature) => {
    respond(accept_batch(edit saved, key, wanted, signature), "Accepting")
  })
}

// Whether no other batch or study was changed, and the study went on to `revision`.
spec fn is_one_decision(before: State, after: State, key: BatchKey, revision: Int) -> Bool {
  after.batches.differs_only_at(before.batches, key)
    and is_next_revision(before, after, key.0, revision)
}

// Accepts a batch, unless the answer has contradictions.
fn accept_batch(
  edit saved: State,
  key: BatchKey,
  wanted: Accepting,
  signature: Signature,
) -> Answer {
  claim succeeds == may_accept(old saved, key, wanted)
  claim if succeeds {
    result.foresees_adding(
      old saved,
      key.0,
      0,
      (place, it) => would_accept(old saved, key, wanted, place, it),
    )
  }

  claim if fails or result.contradictions is not none { identical(saved, old saved) }
  claim if succeeds { is_revision(saved, key.0, result.revision) }
  claim if succeeds and result.contradictions is none {
    is_one_decision(old saved, saved, key, result.revision)
      and saved.batches.row(key) is some(batch)
      and batch.accepted is not none
      and batch.withdrawn is none
      and identical(saved.restorations, old saved.restorations)
  }

  claim if succeeds and result.contradictions is none {
    retractions.are_recorded(
      old saved,
      saved,
      key.0,
      wanted.retract,
      signature,
      result.revision,
      wanted.reason,
    )
  }

  claim if succeeds and result.contradictions is none {
    saved.keeps_apart(key.0) and every study: Text, place: Place, judgment: Judgment {
      saved.is_accepted_at(study, place, judgment)
        == if study == key.0 {
          would_accept(old saved, key, wanted, place, judgment)
        } else {
          (old saved).is_accepted_at(study, place, judgment)
        }
    }
  }

  answer = weigh_acceptance(saved, key, wanted, 0)
  if answer.contradictions is not none { return answer }
  left_out = Set.of(wanted.leave_out).keys().sorted()
  prove every index: Size { left_out.has(index) == wanted.leave_out.has(index) }
  reason = retractions.read_reason(wanted.reason)
  revision = record(edit saved, key, Batch {
    ..saved.batch(key),
    accepted: Acceptance { signature, left_out },
  })

  retractions.record(edit saved, key.0, wanted.retract, Retraction { signature, revision, reason })
  prove every place: Place, judgment: Judgment {
    saved.is_accepted_at(key.0, place, judgment)
      == would_accept(old saved, key, wanted, place, judgment)
  }

  proof answers.apart_unless_contradicted(saved, key.0)
  Answer { ..answer, revision }
}

data Refusal is Json { error: Text, message: Text, revision: Int, contradictions: Report }

// The reply to a decision that contradictions can refuse. `deed` begins the refusal's message.
fn respond(answer: Answer, deed: Str) -> Response {
  contradictions = answer.contradictions else return http.json_of(200, answer)
  message = "{deed} these would put coins that are judged different in one die group."
  http.json(409, json.encode(Refusal {
    error: "contradictions",
    message,
    revision: answer.revision,
    contradictions,
  }))
}

fn withdraw(
  curator: Staff<Text>,
  request: Request,
  study: Str,
  batch: Str,
  _query: NoQuery,
  wanted: Withdrawing,
) -> Response {
  key: BatchKey = (study, batch)
  turns.decide(request, curator, (saved, signature) => {
    http.json_of(200, withdraw_batch(edit saved, key, wanted, signature))
  })
}

fn withdraw_batch(
  edit saved: State,
  key: BatchKey,
  wanted: Withdrawing,
  signature: Signature,
) -> Answer {
  claim succeeds == may_withdraw(old saved, key, wanted)
  claim if succeeds {
    result.foresees_removing(old saved, key.0, place => place.batch == key.1)
  } else {
    identical(saved, old saved)
  }

  // The claims below are about what's accepted, so only this one covers a batch that was pending.
  claim if succeeds {
    is_one_decision(old saved, saved, key, result.revision)
      and saved.batches.row(key)?.withdrawn is not none
      and identical(saved.retractions, old saved.retractions)
      and identical(saved.restorations, old saved.restorations)
  }

  // It takes away that batch's judgments and no others, so groups split and never join.
  claim if succeeds {
    answers.removes_just(old saved, saved, key.0, place => place.batch == key.1)
  }

  claim if succeeds {
    answers.only_splits(old saved, saved, key.0, place => place.batch == key.1)
  }

  answer = weigh_withdrawal(saved, key, wanted)
  revision = record(edit saved, key, Batch { ..saved.batch(key), withdrawn: signature })
  proof answers.removing_only_splits(old saved, saved, key.0, place => place.batch == key.1)
  Answer { ..answer, revision }
}

spec fn may_retract(saved: State, study: Text, wanted: Retracting) -> Bool {
  is_current(saved, study, wanted.revision)
    and wanted.retract.size > 0
    and retractions.are_allowed(saved, study, wanted.retract, wanted.reason)
}

// Works out what retracting some judgments would do.
fn weigh_retraction(saved: State, study: Str, wanted: Retracting) -> Answer {
  claim succeeds == may_retract(saved, study, wanted)
  claim if succeeds {
    result.foresees_removing(saved, study, place => wanted.retract.has(place))
      and is_revision(saved, study, result.revision)
  }

  _ = saved.study(study)
  places.check_not_empty(wanted.retract, "retract")
  revision = check_retracting(saved, study, wanted.retract, wanted.reason, wanted.revision)
  gone = Set.of(wanted.retract)
  answers.for_removing(revision, saved, study, place => gone.has(place))
}

fn preview_retraction(
  _: SignedIn<Text>,
  request: Request,
  study: Str,
  _query: OnlyFrom,
  wanted: Retracting,
) -> Response {
  turns.read(request, saved => http.json_of(200, weigh_retraction(saved, study, wanted)))
}

fn retract(
  curator: Staff<Text>,
  request: Request,
  study: Str,
  _query: NoQuery,
  wanted: Retracting,
) -> Response {
  turns.decide(request, curator, (saved, signature) => {
    http.json_of(200, retract_judgments(edit saved, study, wanted, signature))
  })
}

fn retract_judgments(
  edit saved: State,
  study: Str,
  wanted: Retracting,
  signature: Signature,
) -> Answer {
  claim succeeds == may_retract(old saved, study, wanted)
  claim if succeeds {
    result.foresees_removing(old saved, study, place => wanted.retract.has(place))
  } else {
    identical(saved, old saved)
  }

  claim if succeeds {
    retractions.are_recorded(
      old saved,
      saved,
      study,
      wanted.retract,
      signature,
      result.revision,
      wanted.reason,
    )
      and identical(saved.batches, old saved.batches)
      and identical(saved.restorations, old saved.restorations)
      and is_next_revision(old saved, saved, study, result.revision)
  }

  // It takes away the judgments that it names and no others, so groups split and never join.
  claim if succeeds {
    answers.removes_just(old saved, saved, study, it => wanted.retract.has(it))
  }

  claim if succeeds {
    answers.only_splits(old saved, saved, study, it => wanted.retract.has(it))
  }

  answer = weigh_retraction(saved, study, wanted)
  reason = retractions.read_reason(wanted.reason)
  revision = revise(edit saved, study)
  retractions.record(edit saved, study, wanted.retract, Retraction { signature, revision, reason })
  proof answers.removing_only_splits(old saved, saved, study, it => wanted.retract.has(it))
  Answer { ..answer, revision }
}

spec fn may_restore(saved: State, study: Text, wanted: Restoring) -> Bool {
  is_current(saved, study, wanted.revision)
    and wanted.restore.size > 0
    and places.are_in_study(saved, study, wanted.restore)
    and every it in wanted.restore { restorations.is_restorable(saved, study, it) }
}

// Whether a judgment is accepted already, or was uploaded at one of the places that are named.
spec fn is_accepted_or_named(
  saved: State,
  study: Text,
  named: [Place],
  place: Place,
  judgment: Judgment,
) -> Bool {
  saved.is_accepted_at(study, place, judgment)
    or (named.has(place) and saved.was_uploaded_at(study, place, judgment))
}

// Works out what restoring some judgments would do. They may contradict each other, or what has
// been accepted since they were retracted. `from` is the number of contradictions to skip.
fn weigh_restoration(saved: State, study: Str, wanted: Restoring, from: Size) -> Answer {
  claim succeeds == may_restore(saved, study, wanted)
  claim if succeeds {
    result.foresees_adding(
      saved,
      study,
      from,
      (place, it) => is_accepted_or_named(saved, study, wanted.restore, place, it),
    )
      and is_revision(saved, study, result.revision)
      and every it in wanted.restore { restorations.was_accepted(saved, study, it) }
  }

  _ = saved.study(study)
  places.check_not_empty(wanted.restore, "restore")
  places.check_in_study(saved, study, wanted.restore, "restore")
  revision = check_revision(saved, study, wanted.revision)
  restorations.check_restorable(saved, study, wanted.restore)
  before = saved.accepted(study)
  prove every place in before.places { not wanted.restore.has(place) } by {
    if before.places.find(place) is some(at) { prove before.has(place, before.judgments[at]) }
  }

  after = before.merged_with(restorations.uploaded_at(saved, study, wanted.restore))
  spec compared = Gathered { before, after }
  prove compared.after.has_no_repeats() and saved.accepts_exactly(study, compared.before.judgments)
  prove every place: Place, judgment: Judgment {
    compared.after.has(place, judgment)
      == is_accepted_or_named(saved, study, wanted.restore, place, judgment)
  }

  answers.for_adding(revision, before, after, from)
}

fn preview_restoration(
  _: SignedIn<Text>,
  request: Request,
  study: Str,
  _query: OnlyFrom,
  offset: Offset,
  wanted: Restoring,
) -> Response {
  turns.read(
    request,
    saved => http.json_of(200, weigh_restoration(saved, study, wanted, offset.from)),
  )
}

fn restore(
  curator: Staff<Text>,
  request: Request,
  study: Str,
  _query: NoQuery,
  wanted: Restoring,
) -> Response {
  turns.decide(request, curator, (saved, signature) => {
    respond(restore_judgments(edit saved, study, wanted, signature), "Restoring")
  })
}

// Restores some judgments, unless the answer has contradictions.
fn restore_judgments(
  edit saved: State,
  study: Str,
  wanted: Restoring,
  signature: Signature,
) -> Answer {
  claim succeeds == may_restore(old saved, study, wanted)
  claim if succeeds {
    result.foresees_adding(
      old saved,
      study,
      0,
      (place, it) => is_accepted_or_named(old saved, study, wanted.restore, place, it),
    ) and is_revision(saved, study, result.revision)
  }

  claim if fails or result.contradictions is not none { identical(saved, old saved) }
  claim if succeeds and result.contradictions is none {
    restorations.are_recorded(old saved, saved, study, wanted.restore, signature, result.revision)
      and identical(saved.batches, old saved.batches)
      and is_next_revision(old saved, saved, study, result.revision)
  }

  // It brings back the judgments that it names, and no others.
  claim if succeeds and result.contradictions is none {
    every of_study: Text, place: Place, judgment: Judgment {
      saved.is_accepted_at(of_study, place, judgment)
        == if of_study == study {
          is_accepted_or_named(old saved, study, wanted.restore, place, judgment)
        } else {
          (old saved).is_accepted_at(of_study, place, judgment)
        }
    }
  }

  // Whatever was accepted meanwhile, no coins that are judged different end up in one die group.
  claim if succeeds and result.contradictions is none { saved.keeps_apart(study) }

  answer = weigh_restoration(saved, study, wanted, 0)
  if answer.contradictions is not none { return answer }
  revision = revise(edit saved, study)
  restorations.record(edit saved, study, wanted.restore, signature, revision)
  prove every place: Place, judgment: Judgment {
    saved.is_accepted_at(study, place, judgment)
      == is_accepted_or_named(old saved, study, wanted.restore, place, judgment)
  }

  proof answers.apart_unless_contradicted(saved, study)
  Answer { ..answer, revision }
}

// Saves a decision on a batch, and returns the study's new revision.
fn record(edit saved: State, key: BatchKey, take decided: Batch) -> Int {
  saved.batches.put(key, decided)
  revise(edit saved, key.0)
}
