// Uploading a batch of judgments.
import error
import json { Json }
import runtime
import server/http { Created, Reply, Request, Response, SignedIn }
import server/verbs { Verbs }
import ./judgments { Coin, Judgment, Side, Verdict }
import ./room
import ./state { Batch, database, NewTitle, State }

const max_batch_size = 10_000

// Each answer about a study is worked out from all of its judgments, so this bounds that work.
const max_study_size = 100_000

pub const max_body_bytes = 8 << 20

const route = "POST /studies/:study/batches"

pub fn add_routes(edit router: http.Router<Text>) {
  router.with(http.Options { max_body: max_body_bytes, cpu: 2s }, group => {
    group.write(route, upload)
  })
}

pub fn is_upload(method: Str, pattern: Str) -> Bool { route.cut(' ') == (method, some(pattern)) }

data NewJudgment { a: Text, b: Text, side: Side, verdict: Verdict }
type NewJudgments = List<NewJudgment> where 1 <= it.size <= max_batch_size
data NewBatch is Json { title: NewTitle, judgments: NewJudgments }
data Uploaded is Json { id: Text }

// A batch is kept even if it contradicts itself or others, since that's for a curator to settle.
fn upload(caller: SignedIn<Text>, request: Request, study: Str, new: NewBatch) -> Response {
  tidied =
    request.compute(() => List.filled_by(new.judgments.size, at => tidy(new.judgments[at], at)))
  memory_limit = runtime.read(:memory_limit)
  database.write(request, caller, (saved, tx) => {
    check_study_size(saved, study, tidied.size, max_study_size)
    room.check_fits(saved, tidied, memory_limit)
    id = tx.new_id()
    batch = Batch { title: new.title, size: tidied.size, uploaded: state.signature(tx) }
    saved.batches.insert((study, id), batch)
    saved.judgments.insert((study, id), tidied)
    Created(Uploaded { id }).respond()
  })
}

fn tidy(new: NewJudgment, at: Int) -> Judgment {
  (a, b) = (read_coin(new.a, "judgments[{at}].a"), read_coin(new.b, "judgments[{at}].b"))
  if a == b {
    fail error.with_field(error.bad_request("must be another coin than a"), "judgments[{at}].b")
  }

  Judgment { a, b, side: new.side, verdict: new.verdict }
}

fn read_coin(typed: Str, field: Str) -> Coin {
  error.check_field(field, judgments.coin_named(typed), "must be 1 to 64 bytes of printable text")
}

// Fails with 404 if there's no such study, or with 409 if it can't take this many more judgments.
fn check_study_size(saved: State, study: Str, added: Size, limit: Size) {
  _ = saved.study(study)
  held = saved.live_batches(study).sum(((_, batch)) => batch.size)
  if held + added > limit {
    fail error.conflict(
      "A study holds at most {limit} judgments that aren't withdrawn.",
      code: "study_full",
    )
  }
}
