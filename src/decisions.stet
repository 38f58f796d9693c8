// A curator's decisions on batches.
import error
import json { Json }
import server/http { Request, Response, Staff }
import server/verbs { Verbs }
import ./evidence { Report }
import ./production { Changes }
import ./state { Acceptance, BatchKey, database, State }

pub fn add_routes(edit router: http.Router<Text>) {
  router.write("POST /studies/:study/batches/:batch/accept", accept)
  router.write("POST /studies/:study/batches/:batch/withdraw", withdraw)
}

// `leave_out` has the indexes of judgments that aren't to be accepted.
data Accepting is Json { leave_out: List<Size> = [] }

type Outcome = consistent(Changes) | contradictory(Report)

// Works out what accepting a batch would do.
fn weigh_acceptance(saved: State, key: BatchKey, leave_out: [Size]) -> Outcome {
  (study, id) = key
  batch = saved.batch(key)
  if batch.status() is not :pending {
    fail error.conflict("That batch is already {batch.status()}.", code: "not_pending")
  }

  if leave_out.any(index => index >= batch.size) {
    fail error.with_field(error.bad_request("has an index that isn't in the batch"), "leave_out")
  }

  before = saved.accepted(study)
  var after = copy before
  after.add(id, saved.judgments_of(key), leave_out)
  report = after.report(0)
  if report.total > 0 { return :contradictory(report) }
  :consistent(production.changes(before.judgments, after.judgments))
}

data Decided is Json { changes: Changes }
data Refused is Json { error: Text, message: Text, contradictions: Report }

fn accept(
  curator: Staff<Text>,
  request: Request,
  study: Str,
  batch: Str,
  wanted: Accepting,
) -> Response {
  key: BatchKey = (study, batch)
  database.write(request, curator, (saved, tx) => {
    match weigh_acceptance(saved, key, wanted.leave_out) {
      :contradictory(report) => refusal(report)
      :consistent(changes) => {
        left_out = Set.of(wanted.leave_out).keys().sorted()
        var decided = saved.batch(key)
        decided.accepted = Acceptance { signature: state.signature(tx), left_out }
        saved.batches.put(key, decided)
        http.json_of(200, Decided { changes })
      }
    }
  })
}

fn refusal(contradictions: Report) -> Response {
  message = "Accepting these would put coins that are judged different in one die group."
  http.json(409, json.encode(Refused { error: "contradictions", message, contradictions }))
}

// Works out what withdrawing a batch would do. Withdrawing a pending one is how it's turned down.
fn weigh_withdrawal(saved: State, key: BatchKey) -> Changes {
  (study, id) = key
  if saved.batch(key).status() is :withdrawn {
    fail error.conflict("That batch is already withdrawn.", code: "already_withdrawn")
  }

  remaining = saved.gather(study, (other, status) => status is :accepted and other != id)
  production.changes(saved.accepted(study).judgments, remaining.judgments)
}

fn withdraw(curator: Staff<Text>, request: Request, study: Str, batch: Str) -> Response {
  key: BatchKey = (study, batch)
  database.write(request, curator, (saved, tx) => {
    changes = weigh_withdrawal(saved, key)
    var decided = saved.batch(key)
    decided.withdrawn = state.signature(tx)
    saved.batches.put(key, decided)
    http.json_of(200, Decided { changes })
  })
}
