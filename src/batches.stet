// Reading a study's batches back, with the record of what was done to each.
import json { Json }
import system
import server/http { Request, SignedIn }
import server/members { Members }
import server/verbs { Verbs }
import ./judgments { Judgment, Side, Verdict }
import ./pages { Cursor }
import ./state { Batch, BatchKey, database, Restoration, Retraction, Signature, State, Status }
import ./turns

// The most earlier retractions in one reply.
const history_page_size = 10_000

pub fn add_routes(edit router: http.Router<Text>) {
  router.read("GET /studies/:study/batches", list)

  // This reply may have a reason for each judgment, and a page of earlier ones.
  router.with(http.Options { cpu: 2s }, group => {
    group.read("GET /studies/:study/batches/:batch", show)
  })
}

data SignatureView { by: Text, at: Moment }

data BatchView is Json {
  id: Text,
  title: Text,
  size: Size,
  status: Status,
  uploaded: SignatureView,
  accepted: SignatureView?,
  withdrawn: SignatureView?,
  left_out: List<Size>,
  retracted: List<Size>,
}

fn view(people: Members, id: Str, batch: Batch, retracted: [Size]) -> BatchView {
  BatchView {
    id,
    title: batch.title,
    size: batch.size,
    status: batch.status(),
    uploaded: signed(people, batch.uploaded),
    accepted: batch.accepted.map(it => signed(people, it.signature)),
    withdrawn: batch.withdrawn.map(it => signed(people, it)),
    left_out: batch.left_out(),
    retracted,
  }
}

fn signed(people: Members, signature: Signature) -> SignatureView {
  member = people.get(signature.member) else panic("members are shut out, but never removed")
  SignatureView { by: member.name, at: signature.at }
}

data BatchList is Json { batches: List<BatchView>, next: Text? }

fn list(_: SignedIn<Text>, request: Request, study: Str, cursor: Cursor) -> BatchList {
  page = turns.read(request, saved => {
    _ = saved.study(study)
    saved.batches.all()
      .under(study)
      .page(cursor.from, 100, (key, batch) => { (key.1, batch, saved.retracted_in(key)) })
  })

  // The members are read last, so they include everyone whom the batches name.
  people = database.members()
  batches = page.items.map(((id, batch, retracted)) => view(people, id, batch, retracted))
  BatchList { batches, next: page.next }
}

data RestorationView { by: Text, at: Moment, revision: Int }

data RetractionView {
  by: Text,
  at: Moment,
  revision: Int,
  reason: Text?,
  restored: RestorationView? = none,
}

fn retraction_view(people: Members, retraction: Retraction) -> RetractionView {
  SignatureView { by, at } = signed(people, retraction.signature)
  RetractionView { by, at, revision: retraction.revision, reason: retraction.reason }
}

fn earlier_view(people: Members, restoration: Restoration, revision: Int) -> RetractionView {
  SignatureView { by, at } = signed(people, restoration.signature)
  RetractionView {
    ..retraction_view(people, restoration.undone),
    restored: RestorationView { by, at, revision },
  }
}

data JudgmentView {
  index: Size,
  a: Text,
  b: Text,
  side: Side,
  verdict: Verdict,
  retracted: RetractionView?,
  earlier_retractions: List<RetractionView>?,
}

data BatchDetails is Json { batch: BatchView, judgments: List<JudgmentView>, next: Text? }

fn show(
  _: SignedIn<Text>,
  request: Request,
  study: Str,
  batch: Str,
  cursor: Cursor,
) -> BatchDetails {
  key: BatchKey = (study, batch)
  (found, judged, retractions, restorations) = turns.read(request, saved => {
    rows = saved.retractions.all().under(key).to_list()
    (
      saved.batch(key),
      saved.judgments_of(key),
      Map.of(rows, ((at, made)) => (Size(at.2), made)),
      saved.restorations.all()
        .under(key)
        .page(cursor.from, history_page_size, (at, made) => {
          (at, made)
        }, max_bytes: system.no_limit),
    )
  })

  people = database.members()

  // A judgment's restorations come in the order of their revisions.
  var earlier = Map<Int, List<RetractionView>>()
  for ((_, _, index, revision), made) in take restorations.items {
    earlier.get_or_insert(index, []).push(earlier_view(people, made, revision))
  }

  BatchDetails {
    batch: view(people, batch, found, retractions.keys()),
    judgments: List.filled_by(judged.size, index => {
      Judgment { a, b, side, verdict } = judged[index]
      retracted = retractions.get(index).map(it => retraction_view(people, it))
      earlier_retractions = earlier.swap_remove(index)
      JudgmentView { index, a, b, side, verdict, retracted, earlier_retractions }
    }),
    next: restorations.next,
  }
}
