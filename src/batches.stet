// Reading a study's batches back, with the record of what was done to each.
import json { Json }
import system
import server/http { Request, SignedIn }
import server/members { Members }
import server/store
import server/verbs { Verbs }
import ./judgments { Judgment, Side, Verdict }
import ./pages { Cursor }
import ./state {
  Batch, BatchKey, database, Restoration, RestorationKey, Retraction, Signature, State, Status,
}
import ./turns

// The most earlier retractions in one reply.
const history_page_size = 10_000

pub fn add_routes(edit router: http.Router<Text>) {
  router.read("GET /studies/:study/batches", list)

  // This reply may have a reason for each judgment, and a page of earlier ones.
  router.with(http.Options { cpu: 2s }, group => {
    group.read("GET /studies/:study/batches/:batch", show)
  })
}

data SignatureView { by: Text, at: Moment }

data BatchView is Json {
  id: Text,
  title: Text,
  size: Size,
  status: Status,
  uploaded: SignatureView,
  accepted: SignatureView?,
  withdrawn: SignatureView?,
  left_out: List<Size>,
  retracted: List<Size>,
}

fn view(people: Members, id: Str, batch: Batch, retracted: [Size]) -> BatchView {
  BatchView {
    id,
    title: batch.title,
    size: batch.size,
    status: batch.status(),
    uploaded: signed(people, batch.uploaded),
    accepted: batch.accepted.map(it => signed(people, it.signature)),
    withdrawn: batch.withdrawn.map(it => signed(people, it)),
    left_out: batch.left_out(),
    retracted,
  }
}

fn signed(people: Members, signature: Signature) -> SignatureView {
  member = people.get(signature.member) else panic("members are shut out, but never removed")
  SignatureView { by: member.name, at: signature.at }
}

data BatchList is Json { batches: List<BatchView>, next: Text? }

fn list(_: SignedIn<Text>, request: Request, study: Str, cursor: Cursor) -> BatchList {
  page = turns.read(request, saved => {
    _ = saved.study(study)
    saved.batches.all()
      .under(study)
      .page(cursor.from, 100, (key, batch) => { (key.1, batch, saved.retracted_in(key)) })
  })

  // The members are read last, so they include everyone whom the batches name.
  people = database.members()
  batches = page.items.map(((id, batch, retracted)) => view(people, id, batch, retracted))
  BatchList { batches, next: page.next }
}

data RestorationView { by: Text, at: Moment, revision: Int }

data RetractionView {
  by: Text,
  at: Moment,
  revision: Int,
  reason: Text?,
  restored: RestorationView? = none,
}

fn retraction_view(people: Members, retraction: Retraction) -> RetractionView {
  SignatureView { by, at } = signed(people, retraction.signature)
  RetractionView { by, at, revision: retraction.revision, reason: retraction.reason }
}

fn earlier_view(people: Members, restoration: Restoration, revision: Int) -> RetractionView {
  SignatureView { by, at } = signed(people, restoration.signature)
  RetractionView {
    ..retraction_view(people, restoration.undone),
    restored: RestorationView { by, at, revision },
  }
}

data JudgmentView {
  index: Size,
  a: Text,
  b: Text,
  side: Side,
  verdict: Verdict,
  retracted: RetractionView?,
  earlier_retractions: List<RetractionView>?,
}

data BatchDetails is Json { batch: BatchView, judgments: List<JudgmentView>, next: Text? }

// What the tables have on one batch. `retractions` goes by index, and `restorations` is one page.
data StoredBatch {
  batch: Batch,
  judgments: List<Judgment>,
  retractions: Map<Size, Retraction>,
  restorations: store.Page<(RestorationKey, Restoration)>,
}

fn read_batch(saved: State, key: BatchKey, from: Str) -> StoredBatch {
  retractions = saved.retractions.all().under(key).to_list()
  StoredBatch {
    batch: saved.batch(key),
    judgments: saved.judgments_of(key),
    retractions: Map.of(retractions, ((at, made)) => (Size(at.2), made)),
    restorations: saved.restorations.all()
      .under(key)
      .page(from, history_page_size, (at, made) => (at, made), max_bytes: system.no_limit),
  }
}

fn show(
  _: SignedIn<Text>,
  request: Request,
  study: Str,
  batch: Str,
  cursor: Cursor,
) -> BatchDetails {
  stored = turns.read(request, saved => read_batch(saved, (study, batch), cursor.from))
  people = database.members()

  // A judgment's restorations come in the order of their revisions.
  var earlier = Map<Int, List<RetractionView>>()
  for ((_, _, index, revision), made) in take stored.restorations.items {
    earlier.get_or_insert(index, []).push(earlier_view(people, made, revision))
  }

  BatchDetails {
    batch: view(people, batch, stored.batch, stored.retractions.keys()),
    judgments: List.filled_by(stored.judgments.size, index => {
      Judgment { a, b, side, verdict } = stored.judgments[index]
      retracted = stored.retractions.get(index).map(it => retraction_view(people, it))
      earlier_retractions = earlier.swap_remove(index)
      JudgmentView { index, a, b, side, verdict, retracted, earlier_retractions }
    }),
    next: stored.restorations.next,
  }
}
