// Links front and back dies that were used together into chains of production.
//
// A die is named after the first of its coins, and everything is listed in the order of the coins'
// names. So a chain stays equal to itself for as long as the judgments about it say the same.
part proofs/production

import json { Json }
import ./census { are_only_in, are_unjudged, Roll }
import ./connection {
  are_coins_of, connected, is_first, is_in_order, is_named, linked, on_one_side,
}
import ./dies { are_labels, Dies }
import ./grouping { are_groups, first_count, is_ascending, is_first_with_key, with_key_of }
import ./judgments { Coin, Judgment, Side }
import ./linking

// A front die and a back die, and the coins that were struck between them.
pub data Pairing { front: Coin, back: Coin, coins: List<Coin> }

// Pairings that are connected by the dies that they share.
pub data Chain { front_dies: Size, back_dies: Size, pairings: List<Pairing> }
pub Chain is Json

pub data Counts {
  coins: Int,
  front_dies: Int,
  back_dies: Int,
  pairings: Int,
  chains: Int,
  unjudged_fronts: Int,
  unjudged_backs: Int,
}

pub Counts is Json

// Whether this names two dies, and has just the coins that have both.
pub spec fn Pairing.is_of(self, judgments: [Judgment]) -> Bool {
  is_first(judgments, :front, @front)
    and is_first(judgments, :back, @back)
    and @coins.size > 0
    and is_in_order(@coins)
    and every coin: Coin {
      @coins.has(coin)
        == (connected(judgments, :front, @front, coin) and connected(judgments, :back, @back, coin))
    }
}

pub spec fn Chain.has(self, coin: Coin) -> Bool {
  any pairing in @pairings { pairing.coins.has(coin) }
}

pub spec fn Chain.first(self) -> Coin { @pairings[0].coins[0] }

// Whether this has all the coins that are linked with its first, and each of their pairings once.
pub spec fn Chain.is_of(self, judgments: [Judgment]) -> Bool {
  @pairings.size > 0
    and (every pairing in @pairings { pairing.is_of(judgments) })
    and (every j in 0..@pairings.size, i in 0..j { @pairings[i].coins[0] < @pairings[j].coins[0] })
    and every coin: Coin { @has(coin) == linked(judgments, @first(), coin) }
}

// Whether these are the chains of all the coins that the judgments name, each once and in order.
pub spec fn are_chains_of(judgments: [Judgment], all: [Chain]) -> Bool {
  (every chain in all { chain.is_of(judgments) and chain.counts_its_dies(judgments) })
    and (every j in 0..all.size, i in 0..j { all[i].first() < all[j].first() })
    and every coin: Coin {
      (any chain in all { chain.has(coin) }) == is_named(judgments, coin)
    }
}

// Dies, pairings and chains are each counted by their first coins.
pub spec fn die_count(judgments: [Judgment], side: Side, coins: [Coin]) -> Int {
  coins.count(coin => is_first(judgments, side, coin))
}

pub spec fn is_first_of_pairing(judgments: [Judgment], coin: Coin) -> Bool {
  every other: Coin {
    if connected(judgments, :front, coin, other) and connected(judgments, :back, coin, other) {
      coin <= other
    }
  }
}

pub spec fn Chain.counts_its_dies(self, judgments: [Judgment]) -> Bool {
  @front_dies == @pairings.sum(it => die_count(judgments, :front, it.coins))
    and @back_dies == @pairings.sum(it => die_count(judgments, :back, it.coins))
}

pub spec fn Counts.are_of(self, judgments: [Judgment]) -> Bool {
  @are_totals_of(judgments)
    and are_unjudged(judgments, :front, @unjudged_fronts)
    and are_unjudged(judgments, :back, @unjudged_backs)
}

pub spec fn Counts.are_totals_of(self, judgments: [Judgment]) -> Bool {
  any roll: Roll {
    are_coins_of(judgments, roll.coins)
      and @coins == roll.coins.size
      and @front_dies == die_count(judgments, :front, roll.coins)
      and @back_dies == die_count(judgments, :back, roll.coins)
      and @pairings == roll.coins.count(coin => is_first_of_pairing(judgments, coin))
      and @chains == die_count(on_one_side(judgments), :front, roll.coins)
  }
}

pub spec fn Counts.add_up(self, all: [Chain]) -> Bool {
  @coins == all.sum(it => it.pairings.sum(pairing => pairing.coins.size))
    and @front_dies == all.sum(it => it.front_dies)
    and @back_dies == all.sum(it => it.back_dies)
    and @pairings == all.sum(it => it.pairings.size)
    and @chains == all.size
}

pub fn chains(judgments: [Judgment]) -> List<Chain> {
  claim are_chains_of(judgments, result)
  claim every total: Counts {
    if total.add_up(result) { total.are_totals_of(judgments) }
  }

  dies = Dies.of(judgments)
  chain_of = linking.chain_labels(dies, proof_only(judgments))
  all = dies.all_numbers()
  pairs = all.map(coin => (dies.fronts[coin], dies.backs[coin]))
  by_chain = grouping.by_key(all, chain_of)
  var found = List<Chain>()
  for done, coins in by_chain {
    invariant found.size == done
    invariant every at, it in found {
      it.is_of(judgments) and it.first() == dies.coins[by_chain[at][0]]
    }

    // `totals` adds these up to the study's counts.
    invariant every at, it in found {
      it.counts_its_dies(judgments) and it.has_totals_of(dies, pairs, by_chain[at])
    }

    proof whole_chain(judgments, dies, chain_of, all, coins)
    found.push(chain(dies, pairs, coins, proof_only(judgments)))
  }

  proof totals(judgments, dies, pairs, chain_of, all, by_chain, found)
  prove every coin: Coin {
    (any it in found { it.has(coin) }) == is_named(judgments, coin)
  } by {
    if dies.coins.find(coin) is some(number) {
      prove all[number] == number
      prove every at, coins in by_chain {
        found[at].has(coin) == (chain_of[coins[0]] == chain_of[number])
      }
    } else {
      prove every it in found { not it.has(coin) } by {
        connection.alone(on_one_side(judgments), :front, it.first(), coin)
      }
    }
  }

  found
}

// `pairs` has the front and back die of every coin, and `coins` has the numbers of one chain's.
fn chain(
  dies: Dies,
  pairs: [(Size, Size)],
  coins: [Size],
  judgments: ProofOnly<List<Judgment>>,
) -> Chain {
  proved require dies.are_of(judgments), are_pairs_of(dies, pairs)
  proved require is_whole_chain(judgments, dies.coins, coins)
  claim result.is_of(judgments) and result.first() == dies.coins[coins[0]]
  claim result.counts_its_dies(judgments) and result.has_totals_of(dies, pairs, coins)

  by_dies = grouping.by_key(coins, pairs)
  var pairings = List<Pairing>()
  for struck in by_dies {
    (front, back) = pairs[struck[0]]
    pairing = Pairing {
      front: dies.coins[front],
      back: dies.coins[back],
      coins: dies.names(struck),
    }

    proof whole_pairing(judgments, dies, pairs, coins, struck, pairing)
    pairings.push(pairing)
  }

  found = Chain {
    // Each die has just one first coin.
    front_dies: coins.count(coin => dies.fronts[coin] == coin),
    back_dies: coins.count(coin => dies.backs[coin] == coin),
    pairings,
  }

  proof chain_of_pairings(judgments, dies, pairs, coins, by_dies, found)
  proof chain_totals(judgments, dies, pairs, coins, by_dies, found)
  found
}

// `all` has the chains of these judgments.
pub fn counts(judgments: [Judgment], all: [Chain]) -> Counts {
  claim result.add_up(all)
  claim if result.are_totals_of(judgments) { result.are_of(judgments) }

  coins = all.sum(it => it.pairings.sum(pairing => pairing.coins.size))
  Counts {
    coins,
    front_dies: all.sum(it => it.front_dies),
    back_dies: all.sum(it => it.back_dies),
    pairings: all.sum(it => it.pairings.size),
    chains: all.size,
    unjudged_fronts: census.unjudged_count(judgments, :front, coins),
    unjudged_backs: census.unjudged_count(judgments, :back, coins),
  }
}

// A chain that changes in any way is among the removed as it was, and among the added as it is.
pub data Changes {
  before: Counts,
  after: Counts,
  removed_chains: List<Chain>,
  added_chains: List<Chain>,
  removed_coins: List<Coin>,
  added_coins: List<Coin>,
}

pub Changes is Json

pub spec data Comparison { was: List<Chain>, now: List<Chain> }

// Whether these have the counts for both lists of judgments, and just the coins and chains that
// only one has.
pub spec fn Changes.are_between(self, before: [Judgment], after: [Judgment]) -> Bool {
  @before.are_of(before)
    and @after.are_of(after)
    and are_only_in(before, after, @removed_coins)
    and are_only_in(after, before, @added_coins)
    and any it: Comparison {
      are_chains_of(before, it.was)
        and are_chains_of(after, it.now)
        and @removed_chains == without(it.was, it.now)
        and @added_chains == without(it.now, it.was)
    }
}

pub spec fn without(these: [Chain], others: [Chain]) -> [Chain] {
  these.filter(chain => not others.has(chain))
}

pub fn changes(judged_before: [Judgment], judged_after: [Judgment]) -> Changes {
  claim result.are_between(judged_before, judged_after)

  // This comes first, so that its memory is free again for the chains.
  (removed_coins, added_coins) = census.removed_and_added(judged_before, judged_after)
  (before, after) = (chains(judged_before), chains(judged_after))
  Changes {
    before: counts(judged_before, before),
    after: counts(judged_after, after),
    removed_chains: only_in(before, after),
    added_chains: only_in(after, before),
    removed_coins,
    added_coins,
  }
}

spec fn are_sorted(all: [Chain]) -> Bool {
  (every chain in all { chain.pairings.size > 0 and chain.pairings[0].coins.size > 0 })
    and every j in 0..all.size, i in 0..j { all[i].first() < all[j].first() }
}

fn only_in(these: [Chain], others: [Chain]) -> List<Chain> {
  proved require are_sorted(these), are_sorted(others)
  claim result == without(these, others)

  var found = List<Chain>()
  for chain in these {
    if not is_among(chain, others) { found.push(chain) }
  }

  found
}

fn is_among(chain: Chain, all: [Chain]) -> Bool {
  proved require chain.pairings.size > 0, chain.pairings[0].coins.size > 0, are_sorted(all)
  claim result == all.has(chain)

  at = all.partition_point(other => other.first_coin() < chain.first_coin())
  at < all.size and all[at] == chain
}

fn Chain.first_coin(self) -> Str { @pairings[0].coins[0] }
