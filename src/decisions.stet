// The routes of a curator's four decisions, and of their previews.
//
// Each decision has a module in decisions/, and they all have the same shape. A `weigh_` function
// checks the request and works out its answer, which is all that a preview does. A second function
// calls that one, and saves the decision unless the answer has contradictions.
import error
import json { Json }
import server/http { Request, Response, SignedIn, Staff }
import server/verbs { Verbs }
import ./decisions/acceptances { accept_batch, Accepting, weigh_acceptance }
import ./decisions/answers { Answer }
import ./decisions/queries { NoQuery, OnlyFrom }
import ./decisions/restorations { restore_judgments, Restoring, weigh_restoration }
import ./decisions/retractions { retract_judgments, Retracting, weigh_retraction }
import ./decisions/withdrawals { weigh_withdrawal, withdraw_batch, Withdrawing }
import ./evidence { Report }
import ./pages { Offset }
import ./state { State }
import ./turns

pub fn add_routes(edit router: http.Router<Text>) {
  router.write("POST /studies/:study/batches/:batch/accept", accept)
  router.read("POST /studies/:study/batches/:batch/accept/preview", preview_acceptance)
  router.write("POST /studies/:study/batches/:batch/withdraw", withdraw)
  router.read("POST /studies/:study/batches/:batch/withdraw/preview", preview_withdrawal)
  router.write("POST /studies/:study/retract", retract)
  router.read("POST /studies/:study/retract/preview", preview_retraction)
  router.write("POST /studies/:study/restore", restore)
  router.read("POST /studies/:study/restore/preview", preview_restoration)
}

fn accept(
  curator: Staff<Text>,
  request: Request,
  study: Str,
  batch: Str,
  _query: NoQuery,
  wanted: Accepting,
) -> Response {
  turns.decide(request, curator, (saved, signature) => {
    respond(accept_batch(edit saved, (study, batch), wanted, signature), "Accepting")
  })
}

fn preview_acceptance(
  _: SignedIn<Text>,
  request: Request,
  study: Str,
  batch: Str,
  _query: OnlyFrom,
  offset: Offset,
  wanted: Accepting,
) -> Response {
  preview(request, saved => weigh_acceptance(saved, (study, batch), wanted, offset.from))
}

fn withdraw(
  curator: Staff<Text>,
  request: Request,
  study: Str,
  batch: Str,
  _query: NoQuery,
  wanted: Withdrawing,
) -> Response {
  turns.decide(request, curator, (saved, signature) => {
    http.json_of(200, withdraw_batch(edit saved, (study, batch), wanted, signature))
  })
}

fn preview_withdrawal(
  _: SignedIn<Text>,
  request: Request,
  study: Str,
  batch: Str,
  _query: OnlyFrom,
  wanted: Withdrawing,
) -> Response {
  preview(request, saved => weigh_withdrawal(saved, (study, batch), wanted))
}

fn retract(
  curator: Staff<Text>,
  request: Request,
  study: Str,
  _query: NoQuery,
  wanted: Retracting,
) -> Response {
  turns.decide(request, curator, (saved, signature) => {
    http.json_of(200, retract_judgments(edit saved, study, wanted, signature))
  })
}

fn preview_retraction(
  _: SignedIn<Text>,
  request: Request,
  study: Str,
  _query: OnlyFrom,
  wanted: Retracting,
) -> Response {
  preview(request, saved => weigh_retraction(saved, study, wanted))
}

fn restore(
  curator: Staff<Text>,
  request: Request,
  study: Str,
  _query: NoQuery,
  wanted: Restoring,
) -> Response {
  turns.decide(request, curator, (saved, signature) => {
    respond(restore_judgments(edit saved, study, wanted, signature), "Restoring")
  })
}

fn preview_restoration(
  _: SignedIn<Text>,
  request: Request,
  study: Str,
  _query: OnlyFrom,
  offset: Offset,
  wanted: Restoring,
) -> Response {
  preview(request, saved => weigh_restoration(saved, study, wanted, offset.from))
}

// A preview's reply can take as much memory as working it out, so it's written within the turn.
fn preview(request: Request, weigh: fn(State) -> Answer fails error.Error) -> Response {
  turns.read(request, saved => http.json_of(200, weigh(saved)))
}

data Refusal is Json { error: Text, message: Text, revision: Int, contradictions: Report }

// The reply to a decision that contradictions can refuse. `deed` begins the refusal's message.
fn respond(answer: Answer, deed: Str) -> Response {
  contradictions = answer.contradictions else return http.json_of(200, answer)
  message = "{deed} these would put coins that are judged different in one die group."
  http.json(409, json.encode(Refusal {
    error: "contradictions",
    message,
    revision: answer.revision,
    contradictions,
  }))
}
