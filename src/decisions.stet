// A curator's decisions on batches, and previews of them. A preview takes the same body as its
// decision, and both get their answer from one function.
import error
import json { Json }
import server/http { Request, Response, SignedIn, Staff }
import server/verbs { Verbs }
import ./evidence { Report }
import ./findings { Offset }
import ./production { Changes }
import ./state { Acceptance, Batch, BatchKey, database, State }

pub fn add_routes(edit router: http.Router<Text>) {
  router.write("POST /studies/:study/batches/:batch/accept", accept)
  router.read("POST /studies/:study/batches/:batch/accept/preview", preview_acceptance)
  router.write("POST /studies/:study/batches/:batch/withdraw", withdraw)
  router.read("POST /studies/:study/batches/:batch/withdraw/preview", preview_withdrawal)
}

// `leave_out` has the indexes of judgments that aren't to be accepted. With a `revision`, the
// request is refused unless the study is still at that one.
data Accepting is Json { leave_out: List<Size> = [], revision: Int? }
data Withdrawing is Json { revision: Int? }

// A preview has either `changes` or `contradictions`.
data Answer is Json { revision: Int, changes: Changes? = none, contradictions: Report? = none }

fn check_revision(saved: State, study: Str, expected: Int?) -> Int {
  revision = saved.study(study).revision
  if expected is some(seen) and seen != revision {
    fail error.conflict("The study is now at revision {revision}.", code: "study_changed")
  }

  revision
}

// Works out what accepting a batch would do. `from` is the number of contradictions to skip.
fn weigh_acceptance(saved: State, key: BatchKey, wanted: Accepting, from: Size) -> Answer {
  (study, id) = key
  batch = saved.batch(key)
  if batch.status() is not :pending {
    fail error.conflict("That batch is already {batch.status()}.", code: "not_pending")
  }

  if wanted.leave_out.any(index => index >= batch.size) {
    fail error.with_field(error.bad_request("has an index that isn't in the batch"), "leave_out")
  }

  revision = check_revision(saved, study, wanted.revision)
  before = saved.accepted(study)
  var after = copy before
  after.add(id, saved.judgments_of(key), wanted.leave_out)
  report = after.report(from)
  if report.total > 0 { return Answer { revision, contradictions: report } }
  Answer { revision, changes: production.changes(before.judgments, after.judgments) }
}

// Works out what withdrawing a batch would do. Withdrawing a pending one is how it's turned down.
fn weigh_withdrawal(saved: State, key: BatchKey, wanted: Withdrawing) -> Answer {
  (study, id) = key
  if saved.batch(key).status() is :withdrawn {
    fail error.conflict("That batch is already withdrawn.", code: "already_withdrawn")
  }

  revision = check_revision(saved, study, wanted.revision)
  remaining = saved.accepted_without(study, id)
  Answer {
    revision,
    changes: production.changes(saved.accepted(study).judgments, remaining.judgments),
  }
}

fn preview_acceptance(
  _: SignedIn<Text>,
  request: Request,
  study: Str,
  batch: Str,
  offset: Offset,
  wanted: Accepting,
) -> Answer {
  database.read(request, saved => weigh_acceptance(saved, (study, batch), wanted, offset.from))
}

fn preview_withdrawal(
  _: SignedIn<Text>,
  request: Request,
  study: Str,
  batch: Str,
  wanted: Withdrawing,
) -> Answer {
  database.read(request, saved => weigh_withdrawal(saved, (study, batch), wanted))
}

fn accept(
  curator: Staff<Text>,
  request: Request,
  study: Str,
  batch: Str,
  wanted: Accepting,
) -> Response {
  key: BatchKey = (study, batch)
  database.write(request, curator, (saved, tx) => {
    answer = weigh_acceptance(saved, key, wanted, 0)
    if answer.contradictions is some(report) { return refusal(answer.revision, report) }
    left_out = Set.of(wanted.leave_out).keys().sorted()
    accepted = Acceptance { signature: state.signature(tx), left_out }
    revision = record(edit saved, key, Batch { ..saved.batch(key), accepted })
    http.json_of(200, Answer { ..answer, revision })
  })
}

data Refusal is Json { error: Text, message: Text, revision: Int, contradictions: Report }

fn refusal(revision: Int, contradictions: Report) -> Response {
  message = "Accepting these would put coins that are judged different in one die group."
  http.json(409, json.encode(Refusal {
    error: "contradictions",
    message,
    revision,
    contradictions,
  }))
}

fn withdraw(
  curator: Staff<Text>,
  request: Request,
  study: Str,
  batch: Str,
  wanted: Withdrawing,
) -> Response {
  key: BatchKey = (study, batch)
  database.write(request, curator, (saved, tx) => {
    answer = weigh_withdrawal(saved, key, wanted)
    revision = record(edit saved, key, Batch { ..saved.batch(key), withdrawn: state.signature(tx) })
    http.json_of(200, Answer { ..answer, revision })
  })
}

// Saves a decision, and returns the study's new revision.
fn record(edit saved: State, key: BatchKey, take decided: Batch) -> Int {
  var study = saved.study(key.0)
  study.revision += 1
  saved.studies.put(key.0, study)
  saved.batches.put(key, decided)
  study.revision
}
