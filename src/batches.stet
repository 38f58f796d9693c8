// Uploading batches of judgments, and reading them back.
import error
import json { Json }
import runtime
import system
import server/http { Created, Reply, Request, Response, SignedIn }
import server/members { Members }
import server/verbs { Verbs }
import ./judgments { Coin, Judgment, Side, Verdict }
import ./pages { Cursor }
import ./room
import ./state {
  Batch, BatchKey, database, NewTitle, Restoration, Retraction, Signature, State, Status,
}
import ./turns

const max_batch_size = 10_000

// Each answer about a study is worked out from all of its judgments, so this bounds that work.
const max_study_size = 100_000

// The most earlier retractions in one reply.
const history_page_size = 10_000

const max_upload_bytes = 8 << 20

pub fn add_routes(edit router: http.Router<Text>) {
  router.with(http.Options { max_body: max_upload_bytes, cpu: 2s }, group => {
    group.write("POST /studies/:study/batches", upload)
  })

  router.read("GET /studies/:study/batches", list)

  // This reply may have a reason for each judgment, and a page of earlier ones.
  router.with(http.Options { cpu: 2s }, group => {
    group.read("GET /studies/:study/batches/:batch", show)
  })
}

// The usual order of a request's steps, except that an upload waits for its turn before its body is
// read. A handler can't do that, since by then the body is in memory.
pub data UploadsInTurn {}

pub UploadsInTurn is http.Order<Text> {
  fn answer(self, edit arrived: http.Arrived<Text>, steps: http.OrderSteps<Text>) -> Response {
    arrived.require_path()
    route = arrived.require_route()
    is_upload = route.method == "POST" and arrived.pattern(route) == "/studies/:study/batches"
    if not is_upload { return arrived.run(steps, route) }

    declared = arrived.request().header("content-length")?.to_int() else max_upload_bytes
    member = arrived.caller() else ""  // Strangers share a turn, and `run` refuses them.
    turns.upload(member, declared.clamp(0, max_upload_bytes), () => arrived.run(steps, route))
  }
}

data NewJudgment { a: Text, b: Text, side: Side, verdict: Verdict }
type NewJudgments = List<NewJudgment> where 1 <= it.size <= max_batch_size
data NewBatch is Json { title: NewTitle, judgments: NewJudgments }
data Uploaded is Json { id: Text }

// A batch is kept even if it contradicts itself or others, since that's for a curator to settle.
fn upload(caller: SignedIn<Text>, request: Request, study: Str, new: NewBatch) -> Response {
  tidied =
    request.compute(() => List.filled_by(new.judgments.size, at => tidy(new.judgments[at], at)))
  memory_limit = runtime.read(:memory_limit)
  database.write(request, caller, (saved, tx) => {
    check_room(saved, study, tidied.size, max_study_size)
    room.check_memory(saved, tidied, memory_limit)
    id = tx.new_id()
    batch = Batch { title: new.title, size: tidied.size, uploaded: state.signature(tx) }
    saved.batches.insert((study, id), batch)
    saved.judgments.insert((study, id), tidied)
    Created(Uploaded { id }).respond()
  })
}

fn tidy(new: NewJudgment, at: Int) -> Judgment {
  (a, b) = (read_coin(new.a, "judgments[{at}].a"), read_coin(new.b, "judgments[{at}].b"))
  if a == b {
    fail error.with_field(error.bad_request("must be another coin than a"), "judgments[{at}].b")
  }

  Judgment { a, b, side: new.side, verdict: new.verdict }
}

fn read_coin(typed: Str, field: Str) -> Coin {
  error.check_field(field, judgments.coin_named(typed), "must be 1 to 64 bytes of printable text")
}

fn check_room(saved: State, study: Str, added: Size, limit: Size) {
  _ = saved.study(study)
  held = saved.live_batches(study).sum(((_, batch)) => batch.size)
  if held + added > limit {
    fail error.conflict(
      "A study holds at most {limit} judgments that aren't withdrawn.",
      code: "study_full",
    )
  }
}

data SignatureView { by: Text, at: Moment }

data BatchView is Json {
  id: Text,
  title: Text,
  size: Size,
  status: Status,
  uploaded: SignatureView,
  accepted: SignatureView?,
  withdrawn: SignatureView?,
  left_out: List<Size>,
  retracted: List<Size>,
}

fn view(people: Members, id: Str, batch: Batch, retracted: [Size]) -> BatchView {
  BatchView {
    id,
    title: batch.title,
    size: batch.size,
    status: batch.status(),
    uploaded: signed(people, batch.uploaded),
    accepted: batch.accepted.map(it => signed(people, it.signature)),
    withdrawn: batch.withdrawn.map(it => signed(people, it)),
    left_out: batch.left_out(),
    retracted,
  }
}

fn signed(people: Members, signature: Signature) -> SignatureView {
  member = people.get(signature.member) else panic("members are shut out, but never removed")
  SignatureView { by: member.name, at: signature.at }
}

data BatchList is Json { batches: List<BatchView>, next: Text? }

fn list(_: SignedIn<Text>, request: Request, study: Str, cursor: Cursor) -> BatchList {
  page = turns.read(request, saved => {
    _ = saved.study(study)
    saved.batches.all()
      .under(study)
      .page(cursor.from, 100, (key, batch) => { (key.1, batch, saved.retracted_in(key)) })
  })

  // The members are read last, so they include everyone whom the batches name.
  people = database.members()
  batches = page.items.map(((id, batch, retracted)) => view(people, id, batch, retracted))
  BatchList { batches, next: page.next }
}

data RestorationView { by: Text, at: Moment, revision: Int }

data RetractionView {
  by: Text,
  at: Moment,
  revision: Int,
  reason: Text?,
  restored: RestorationView? = none,
}

fn retraction_view(people: Members, retraction: Retraction) -> RetractionView {
  SignatureView { by, at } = signed(people, retraction.signature)
  RetractionView { by, at, revision: retraction.revision, reason: retraction.reason }
}

fn earlier_view(people: Members, restoration: Restoration, revision: Int) -> RetractionView {
  SignatureView { by, at } = signed(people, restoration.signature)
  RetractionView {
    ..retraction_view(people, restoration.undone),
    restored: RestorationView { by, at, revision },
  }
}

data JudgmentView {
  index: Size,
  a: Text,
  b: Text,
  side: Side,
  verdict: Verdict,
  retracted: RetractionView?,
  earlier_retractions: List<RetractionView>?,
}

data BatchDetails is Json { batch: BatchView, judgments: List<JudgmentView>, next: Text? }

fn show(
  _: SignedIn<Text>,
  request: Request,
  study: Str,
  batch: Str,
  cursor: Cursor,
) -> BatchDetails {
  key: BatchKey = (study, batch)
  (found, judged, retractions, restorations) = turns.read(request, saved => {
    rows = saved.retractions.all().under(key).to_list()
    (
      saved.batch(key),
      saved.judgments_of(key),
      Map.of(rows, ((at, made)) => (Size(at.2), made)),
      saved.restorations.all()
        .under(key)
        .page(cursor.from, history_page_size, (at, made) => {
          (at, made)
        }, max_bytes: system.no_limit),
    )
  })

  people = database.members()

  // A judgment's restorations come in the order of their revisions.
  var earlier = Map<Int, List<RetractionView>>()
  for ((_, _, index, revision), made) in take restorations.items {
    earlier.get_or_insert(index, []).push(earlier_view(people, made, revision))
  }

  BatchDetails {
    batch: view(people, batch, found, retractions.keys()),
    judgments: List.filled_by(judged.size, index => {
      Judgment { a, b, side, verdict } = judged[index]
      retracted = retractions.get(index).map(it => retraction_view(people, it))
      earlier_retractions = earlier.swap_remove(index)
      JudgmentView { index, a, b, side, verdict, retracted, earlier_retractions }
    }),
    next: restorations.next,
  }
}
