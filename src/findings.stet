// What a study has found so far. Each answer is worked out afresh from the stored judgments, so
// there's no second copy of the groups that could fall behind them.
import json { Json }
import server/http { Request, SignedIn }
import server/verbs { Verbs }
import ./connection { connected }
import ./dies
import ./evidence { Evidence, Report }
import ./judgments { Coin, Judgment, Place, Side }
import ./pages { is_page, Offset }
import ./production { Chain, Counts }
import ./revisions { is_revision }
import ./state { State }
import ./turns

pub fn add_routes(edit router: http.Router<Text>) {
  router.read("GET /studies/:study", summarize)
  router.read("GET /studies/:study/dies/:side", list_dies)
  router.read("GET /studies/:study/chains", list_chains)
  router.read("GET /studies/:study/contradictions", list_contradictions)
}

data Summary is Json { title: Text, revision: Int, counts: Counts }

fn summarize(_: SignedIn<Text>, request: Request, study: Str) -> Summary {
  turns.read(request, saved => summary(saved, study))
}

fn summary(saved: State, study: Str) -> Summary {
  claim succeeds == (saved.studies.row(study) is not none)
  claim if succeeds {
    is_revision(saved, study, result.revision) and any accepted: Evidence {
      saved.accepts_exactly(study, accepted.judgments) and result.counts.are_of(accepted.judgments)
    }
  }

  found = saved.study(study)
  accepted = saved.accepted(study)
  counts = production.counts(accepted.judgments, production.chains(accepted.judgments))
  Summary { title: found.title, revision: found.revision, counts }
}

data Die { name: Coin, coins: List<Coin> }
data DieList is Json { revision: Int, dies: List<Die>, next: Int? }

fn list_dies(
  _: SignedIn<Text>,
  request: Request,
  study: Str,
  side: Side,
  offset: Offset,
) -> DieList {
  turns.read(request, saved => die_list(saved, study, side, offset.from))
}

// A whole list, of which a reply has one page, and the judgments that it was made from.
spec data Listing<T> { accepted: Evidence, all: List<T> }

spec fn is_denied(saved: State, study: Text, side: Side, coins: [Coin]) -> Bool {
  any denial: Judgment {
    saved.is_accepted_anywhere(study, denial)
      and denial.verdict is :different
      and denial.side == side
      and coins.has(denial.a)
      and coins.has(denial.b)
  }
}

fn die_list(saved: State, study: Str, side: Side, from: Size) -> DieList {
  claim succeeds == (saved.studies.row(study) is not none)
  claim if succeeds {
    is_revision(saved, study, result.revision)
      and (every die in result.dies { die.coins.first() == die.name })
      and any it: Listing<List<Coin>> {
        saved.accepts_exactly(study, it.accepted.judgments)
          and dies.are_dies_of(it.accepted.judgments, side, it.all)
          and is_page(it.all, from, result.dies.map(die => die.coins), result.next)
      }
  }

  // No die that's shown has two coins that an accepted judgment calls different.
  claim if succeeds and saved.keeps_apart(study) {
    every die in result.dies { not is_denied(saved, study, side, die.coins) }
  }

  revision = saved.study(study).revision
  accepted = saved.accepted(study)
  all = dies.groups(accepted.judgments, side)
  (groups, next) = pages.cut(all, from)
  listed = groups.map(coins => Die { name: coins[0], coins })
  spec listing = Listing { accepted, all }
  prove listed.map(die => die.coins) == groups
  prove dies.are_dies_of(listing.accepted.judgments, side, listing.all)
  proof state.settled_by(saved, study, accepted.judgments)
  prove every coins in all, denial in accepted.judgments {
    if coins.has(denial.a) and coins.has(denial.b) {
      connected(accepted.judgments, side, denial.a, denial.b)
    }
  } by {
    connection.interchangeable(accepted.judgments, side, coins[0], denial.a)
  }

  DieList { revision, dies: listed, next }
}

data ChainList is Json { revision: Int, chains: List<Chain>, next: Int? }

fn list_chains(_: SignedIn<Text>, request: Request, study: Str, offset: Offset) -> ChainList {
  turns.read(request, saved => chain_list(saved, study, offset.from))
}

fn chain_list(saved: State, study: Str, from: Size) -> ChainList {
  claim succeeds == (saved.studies.row(study) is not none)
  claim if succeeds {
    is_revision(saved, study, result.revision) and any it: Listing<Chain> {
      saved.accepts_exactly(study, it.accepted.judgments)
        and production.are_chains_of(it.accepted.judgments, it.all)
        and is_page(it.all, from, result.chains, result.next)
    }
  }

  revision = saved.study(study).revision
  accepted = saved.accepted(study)
  all = production.chains(accepted.judgments)
  (chains, next) = pages.cut(all, from)
  spec listing = Listing { accepted, all }
  prove production.are_chains_of(listing.accepted.judgments, listing.all)
  ChainList { revision, chains, next }
}

// Pending batches count here, so an upload can shift the pages as a decision can. `uploads` is the
// number of batches that the study has ever had, which shows that as `revision` shows a decision.
data Disputes is Json { revision: Int, uploads: Int, contradictions: Report }

fn list_contradictions(
  _: SignedIn<Text>,
  request: Request,
  study: Str,
  offset: Offset,
) -> Disputes {
  turns.read(request, saved => disputes(saved, study, offset.from))
}

// This takes all of the pending batches together with what's accepted, so it shows where two
// researchers disagree before a curator has sided with either.
fn disputes(saved: State, study: Str, from: Size) -> Disputes {
  claim succeeds == (saved.studies.row(study) is not none)
  claim if succeeds {
    is_revision(saved, study, result.revision) and any gathered: Evidence {
      gathered.has_no_repeats()
        and (every place: Place, judgment: Judgment {
          gathered.has(place, judgment) == saved.is_pending_or_accepted_at(study, place, judgment)
        })
        and gathered.is_reported_by(from, result.contradictions)
    }
  }

  claim if succeeds { result.uploads == saved.batches.count_in(:under(study)) }

  // Every page is cut from one list, whose order doesn't depend on `from`.
  claim if succeeds {
    saved.pending_and_accepted(study).is_reported_by(from, result.contradictions)
  }

  revision = saved.study(study).revision
  uploads = saved.batches.count_under(study)
  Disputes { revision, uploads, contradictions: saved.pending_and_accepted(study).report(from) }
}
