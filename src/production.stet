// Links front and back dies that were used together into chains of production.
//
// A die is named after the first of its coins, and everything is listed in the order of the coins'
// names. So a chain stays equal to itself for as long as the judgments about it say the same.
import json { Json }
import ./dies { Dies }
import ./grouping
import ./judgments { Coin, Judgment }
import ./linking

// A front die and a back die, and the coins that were struck between them.
pub data Pairing { front: Coin, back: Coin, coins: List<Coin> }

// Pairings that are connected by the dies that they share.
pub data Chain { front_dies: Size, back_dies: Size, pairings: List<Pairing> }
pub Chain is Json

pub data Counts { coins: Int, front_dies: Int, back_dies: Int, pairings: Int, chains: Int }
pub Counts is Json

pub fn chains(judgments: [Judgment]) -> List<Chain> {
  dies = Dies.of(judgments)
  chain_of = linking.chain_labels(dies, proof_only(judgments))
  grouping.by_key(dies.all_numbers(), chain_of).map(coins => chain(dies, coins))
}

fn chain(dies: Dies, coins: [Size]) -> Chain {
  by_dies = coins.group_by(coin => (dies.fronts[coin], dies.backs[coin]))
  Chain {
    // Each die has just one first coin.
    front_dies: coins.count(coin => dies.fronts[coin] == coin),
    back_dies: coins.count(coin => dies.backs[coin] == coin),
    pairings: by_dies.map(((front, back), struck) => Pairing {
      front: dies.coins[front],
      back: dies.coins[back],
      coins: struck.map(coin => dies.coins[coin]),
    }),
  }
}

pub fn counts(all: [Chain]) -> Counts {
  Counts {
    coins: all.sum(it => it.pairings.sum(pairing => pairing.coins.size)),
    front_dies: all.sum(it => it.front_dies),
    back_dies: all.sum(it => it.back_dies),
    pairings: all.sum(it => it.pairings.size),
    chains: all.size,
  }
}

// A chain that changes in any way is among the removed as it was, and among the added as it is.
pub data Changes {
  before: Counts,
  after: Counts,
  removed_chains: List<Chain>,
  added_chains: List<Chain>,
}

pub Changes is Json

pub fn changes(judged_before: [Judgment], judged_after: [Judgment]) -> Changes {
  (before, after) = (chains(judged_before), chains(judged_after))
  Changes {
    before: counts(before),
    after: counts(after),
    removed_chains: only_in(before, after),
    added_chains: only_in(after, before),
  }
}

fn only_in(these: [Chain], others: [Chain]) -> List<Chain> {
  these.filter(it => {
    at = others.partition_point(other => other.first_coin() < it.first_coin())
    at == others.size or others[at] != it
  })
}

fn Chain.first_coin(self) -> Str { @pairings[0].coins[0] }
