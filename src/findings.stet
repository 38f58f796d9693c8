// What a study has found so far. Each answer is worked out afresh from the stored judgments, so
// there's no second copy of the groups that could fall behind them.
import json { Json }
import server/http { Request, SignedIn }
import server/verbs { Verbs }
import ./dies
import ./evidence { Report }
import ./judgments { Coin, Side }
import ./production { Chain, Counts }
import ./state { database }

const page_size = 1_000

pub fn add_routes(edit router: http.Router<Text>) {
  router.read("GET /studies/:study", summarize)
  router.read("GET /studies/:study/dies/:side", list_dies)
  router.read("GET /studies/:study/chains", list_chains)
  router.read("GET /studies/:study/contradictions", list_contradictions)
}

data Summary is Json { title: Text, revision: Int, counts: Counts }

fn summarize(_: SignedIn<Text>, request: Request, study: Str) -> Summary {
  database.read(request, saved => {
    found = saved.study(study)
    counts = production.counts(production.chains(saved.accepted(study).judgments))
    Summary { title: found.title, revision: found.revision, counts }
  })
}

// `from` is the number of items to skip.
pub data Offset { from: Size = 0 }
pub Offset is http.Query

// Returns one page's items, and the `from` of the next page if there is one.
fn page<T: Copy>(all: [T], from: Size, size: Size = page_size) -> (List<T>, Int?) {
  if from >= all.size { return ([], none) }
  items = copy all[from..].first_items(size)
  end = from + items.size
  (items, if end < all.size { end } else { none })
}

data Die { name: Coin, coins: List<Coin> }
data DieList is Json { revision: Int, dies: List<Die>, next: Int? }

fn list_dies(
  _: SignedIn<Text>,
  request: Request,
  study: Str,
  side: Side,
  offset: Offset,
) -> DieList {
  database.read(request, saved => {
    revision = saved.study(study).revision
    (groups, next) = page(dies.groups(saved.accepted(study).judgments, side), offset.from)
    DieList { revision, dies: groups.map(coins => Die { name: coins[0], coins }), next }
  })
}

data ChainList is Json { revision: Int, chains: List<Chain>, next: Int? }

fn list_chains(_: SignedIn<Text>, request: Request, study: Str, offset: Offset) -> ChainList {
  database.read(request, saved => {
    revision = saved.study(study).revision
    (chains, next) = page(production.chains(saved.accepted(study).judgments), offset.from)
    ChainList { revision, chains, next }
  })
}

// Pending batches count here, so an upload can shift the pages as a decision can. `uploads` is the
// number of batches that the study has ever had, which shows that as `revision` shows a decision.
data Disputes is Json { revision: Int, uploads: Int, contradictions: Report }

// This takes all of the pending batches together with what's accepted, so it shows where two
// researchers disagree before a curator has sided with either.
fn list_contradictions(
  _: SignedIn<Text>,
  request: Request,
  study: Str,
  offset: Offset,
) -> Disputes {
  database.read(request, saved => {
    revision = saved.study(study).revision
    uploads = saved.batches.count_under(study)
    Disputes { revision, uploads, contradictions: saved.standing(study).report(offset.from) }
  })
}
