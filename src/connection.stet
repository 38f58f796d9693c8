// What it means for judgments to connect two coins. Only claims and proofs use this.
import ./judgments { Coin, Judgment, Side }

// Whether `judgment` says that this side of `coin` has the same die as another coin's.
pub spec fn ties(judgment: Judgment, side: Side, coin: Coin) -> Bool {
  judgment.verdict is :same and judgment.side == side and (judgment.a == coin or judgment.b == coin)
}

pub spec fn across(judgment: Judgment, coin: Coin) -> Coin {
  if judgment.a == coin { judgment.b } else { judgment.a }
}

// Whether one "same" judgment compares these two coins.
pub spec fn are_tied(judgments: [Judgment], side: Side, a: Coin, b: Coin) -> Bool {
  any judgment in judgments { ties(judgment, side, a) and across(judgment, a) == b }
}

// Whether the judgments at these positions lead, one after another, from one coin to the other.
pub spec fn leads(judgments: [Judgment], side: Side, steps: [Int], from: Coin, to: Coin) -> Bool {
  at = steps.last() else return from == to
  0 <= at < judgments.size
    and ties(judgments[at], side, to)
    and leads(judgments, side, steps[..steps.size - 1], from, across(judgments[at], to))
}

// A chain of any length.
pub spec data Walk { steps: List<Int> }

pub spec fn connected(judgments: [Judgment], side: Side, a: Coin, b: Coin) -> Bool {
  any walk: Walk { leads(judgments, side, walk.steps, a, b) }
}

// The same judgments, as if each were about fronts.
pub spec fn on_one_side(judgments: [Judgment]) -> [Judgment] {
  judgments.map(it => Judgment { ..it, side: :front })
}

// Whether "same" judgments on either side connect two coins, which puts them in one chain of
// production.
pub spec fn linked(judgments: [Judgment], a: Coin, b: Coin) -> Bool {
  connected(on_one_side(judgments), :front, a, b)
}

pub spec fn is_named(judgments: [Judgment], coin: Coin) -> Bool {
  any judgment in judgments { judgment.a == coin or judgment.b == coin }
}

pub spec fn is_in_order(coins: [Coin]) -> Bool {
  every j in 0..coins.size, i in 0..j { coins[i] < coins[j] }
}

// Whether `coins` has each coin that the judgments name, once, and no other.
pub spec fn are_coins_of(judgments: [Judgment], coins: [Coin]) -> Bool {
  is_in_order(coins) and every coin: Coin { coins.has(coin) == is_named(judgments, coin) }
}

// Whether this is the first coin of its die. Each die has just one, and is named after it.
pub spec fn is_first(judgments: [Judgment], side: Side, coin: Coin) -> Bool {
  every other: Coin {
    if connected(judgments, side, coin, other) { coin <= other }
  }
}

pub spec fn is_shortest(
  judgments: [Judgment],
  side: Side,
  steps: [Int],
  from: Coin,
  to: Coin,
) -> Bool {
  leads(judgments, side, steps, from, to) and every walk: Walk {
    if leads(judgments, side, walk.steps, from, to) { steps.size <= walk.steps.size }
  }
}

pub proof fn by_steps(judgments: [Judgment], side: Side, walk: Walk, a: Coin, b: Coin) {
  require leads(judgments, side, walk.steps, a, b)
  claim connected(judgments, side, a, b)
}

pub proof fn one_step(judgments: [Judgment], side: Side, at: Int, coin: Coin) {
  require 0 <= at < judgments.size, ties(judgments[at], side, coin)
  claim connected(judgments, side, coin, across(judgments[at], coin))
  claim connected(judgments, side, across(judgments[at], coin), coin)

  by_steps(judgments, side, Walk { steps: [at] }, coin, across(judgments[at], coin))
  by_steps(judgments, side, Walk { steps: [at] }, across(judgments[at], coin), coin)
}

proof fn joined(
  judgments: [Judgment],
  side: Side,
  first: [Int],
  second: [Int],
  a: Coin,
  b: Coin,
  c: Coin,
) {
  require leads(judgments, side, first, a, b), leads(judgments, side, second, b, c)
  claim leads(judgments, side, first + second, a, c)

  if second.last() is some(at) {
    joined(judgments, side, first, second[..second.size - 1], a, b, across(judgments[at], c))
  }
}

pub proof fn transitive(judgments: [Judgment], side: Side, a: Coin, b: Coin, c: Coin) {
  require connected(judgments, side, a, b), connected(judgments, side, b, c)
  claim connected(judgments, side, a, c)
  prove every first: Walk, second: Walk {
    if leads(judgments, side, first.steps, a, b) and leads(judgments, side, second.steps, b, c) {
      connected(judgments, side, a, c)
    }
  } by {
    joined(judgments, side, first.steps, second.steps, a, b, c)
  }
}

proof fn walked_back(judgments: [Judgment], side: Side, steps: [Int], a: Coin, b: Coin) {
  require leads(judgments, side, steps, a, b)
  claim connected(judgments, side, b, a)

  if steps.last() is some(at) {
    walked_back(judgments, side, steps[..steps.size - 1], a, across(judgments[at], b))
    one_step(judgments, side, at, b)
    transitive(judgments, side, b, across(judgments[at], b), a)
  }
}

pub proof fn symmetric(judgments: [Judgment], side: Side, a: Coin, b: Coin) {
  require connected(judgments, side, a, b)
  claim connected(judgments, side, b, a)
  prove every walk: Walk {
    if leads(judgments, side, walk.steps, a, b) { connected(judgments, side, b, a) }
  } by {
    walked_back(judgments, side, walk.steps, a, b)
  }
}

// A coin that no judgment names is connected with no other.
pub proof fn alone(judgments: [Judgment], side: Side, a: Coin, b: Coin) {
  require every judgment in judgments { judgment.a != b and judgment.b != b }
  claim connected(judgments, side, a, b) == (a == b)
  claim connected(judgments, side, b, a) == (a == b)

  if connected(judgments, side, b, a) { symmetric(judgments, side, b, a) }
}

// More judgments never disconnect two coins.
pub proof fn kept_among_more(fewer: [Judgment], more: [Judgment], side: Side, a: Coin, b: Coin) {
  require every judgment in fewer { more.has(judgment) }
  require connected(fewer, side, a, b)
  claim connected(more, side, a, b)
  prove every walk: Walk {
    if leads(fewer, side, walk.steps, a, b) { connected(more, side, a, b) }
  } by {
    retraced(fewer, more, side, walk.steps, a, b)
  }
}

proof fn retraced(fewer: [Judgment], more: [Judgment], side: Side, steps: [Int], a: Coin, b: Coin) {
  require every judgment in fewer { more.has(judgment) }
  require leads(fewer, side, steps, a, b)
  claim connected(more, side, a, b)

  if steps.last() is some(at) {
    retraced(fewer, more, side, steps[..steps.size - 1], a, across(fewer[at], b))
    if more.find(fewer[at]) is some(there) { one_step(more, side, there, b) }
    transitive(more, side, a, across(fewer[at], b), b)
  }
}

// Coins that share a die are in one chain of production.
pub proof fn die_links(judgments: [Judgment], side: Side, a: Coin, b: Coin) {
  require connected(judgments, side, a, b)
  claim linked(judgments, a, b)
  prove every walk: Walk {
    if leads(judgments, side, walk.steps, a, b) { linked(judgments, a, b) }
  } by {
    leads_on_one_side(judgments, side, walk.steps, a, b)
  }
}

proof fn leads_on_one_side(judgments: [Judgment], side: Side, steps: [Int], a: Coin, b: Coin) {
  require leads(judgments, side, steps, a, b)
  claim leads(on_one_side(judgments), :front, steps, a, b)

  if steps.last() is some(at) {
    leads_on_one_side(judgments, side, steps[..steps.size - 1], a, across(judgments[at], b))
  }
}

// `connected` is an equivalence, so whatever is connected with one of two connected coins is with
// the other.
pub proof fn interchangeable(judgments: [Judgment], side: Side, a: Coin, b: Coin) {
  require connected(judgments, side, a, b)
  claim every other: Coin {
    connected(judgments, side, a, other) == connected(judgments, side, b, other)
      and connected(judgments, side, other, a) == connected(judgments, side, other, b)
  } by {
    symmetric(judgments, side, a, b)
    if connected(judgments, side, a, other) { transitive(judgments, side, b, a, other) }
  }
}

// If no "same" judgment leaves a set of coins, then no chain does.
pub proof fn stays_inside(
  judgments: [Judgment],
  side: Side,
  a: Coin,
  b: Coin,
  is_inside: fn(Coin) -> Bool,
) {
  require every it in judgments {
    if it.links(side) { is_inside(it.a) == is_inside(it.b) }
  }

  claim if connected(judgments, side, a, b) { is_inside(a) == is_inside(b) }
  prove every walk: Walk {
    if leads(judgments, side, walk.steps, a, b) { is_inside(a) == is_inside(b) }
  } by {
    walks_inside(judgments, side, walk.steps, a, b, is_inside)
  }
}

proof fn walks_inside(
  judgments: [Judgment],
  side: Side,
  steps: [Int],
  a: Coin,
  b: Coin,
  is_inside: fn(Coin) -> Bool,
) {
  require every it in judgments {
    if it.links(side) { is_inside(it.a) == is_inside(it.b) }
  }

  require leads(judgments, side, steps, a, b)
  claim is_inside(a) == is_inside(b)

  if steps.last() is some(at) {
    walks_inside(judgments, side, steps[..steps.size - 1], a, across(judgments[at], b), is_inside)
  }
}
