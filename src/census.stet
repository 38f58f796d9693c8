// Which coins are in a study, and how many of their sides nobody has judged.
import ./connection { are_coins_of, is_in_order, is_named }
import ./judgments { Coin, Judgment, Side }

pub fn named_by(judgments: [Judgment]) -> Set<Coin> {
  claim every coin: Coin { result.has(coin) == is_named(judgments, coin) }

  var named = Set<Coin>()
  for judgment in judgments {
    named.add(judgment.a)
    named.add(judgment.b)
  }

  named
}

// Whether `listed` has just the coins that `these` name and `others` don't, each once and in order.
pub spec fn are_only_in(these: [Judgment], others: [Judgment], listed: [Coin]) -> Bool {
  is_in_order(listed) and every coin: Coin {
    listed.has(coin) == (is_named(these, coin) and not is_named(others, coin))
  }
}

// Returns the coins that are only named before, and those that are only named after.
pub fn removed_and_added(before: [Judgment], after: [Judgment]) -> (List<Coin>, List<Coin>) {
  claim are_only_in(before, after, result.0) and are_only_in(after, before, result.1)

  (was, now) = (named_by(before), named_by(after))
  (was.difference(now).keys().sorted(), now.difference(was).keys().sorted())
}

spec fn is_judged(judgments: [Judgment], side: Side, coin: Coin) -> Bool {
  any judgment in judgments {
    judgment.side == side and (judgment.a == coin or judgment.b == coin)
  }
}

fn judged_on(judgments: [Judgment], side: Side) -> Set<Coin> {
  claim every coin: Coin { result.has(coin) == is_judged(judgments, side, coin) }

  var judged = Set<Coin>()
  for judgment in judgments {
    if judgment.side != side { continue }
    judged.add(judgment.a)
    judged.add(judgment.b)
  }

  judged
}

pub spec data Roll { coins: List<Coin> }

// Whether `count` of the coins that the judgments name are in no judgment on this side.
pub spec fn are_unjudged(judgments: [Judgment], side: Side, count: Int) -> Bool {
  any roll: Roll {
    are_coins_of(judgments, roll.coins)
      and count == roll.coins.count(coin => not is_judged(judgments, side, coin))
  }
}

// `total` is the number of coins that the judgments name.
pub fn unjudged_count(judgments: [Judgment], side: Side, total: Int) -> Int {
  claim every roll: Roll {
    if are_coins_of(judgments, roll.coins) and total == roll.coins.size {
      are_unjudged(judgments, side, result)
    }
  }

  judged = judged_on(judgments, side)
  prove every roll: Roll {
    if are_coins_of(judgments, roll.coins) {
      roll.coins.count(coin => not is_judged(judgments, side, coin))
        == roll.coins.size - judged.size
    }
  } by {
    count_the_rest(roll.coins, judged.keys(), coin => is_judged(judgments, side, coin))
  }

  total - judged.size
}

proof fn count_the_rest(all: [Coin], chosen: [Coin], is_chosen: fn(Coin) -> Bool) {
  require all.all_distinct(coin => coin), chosen.all_distinct(coin => coin)
  require every coin: Coin { chosen.has(coin) == (all.has(coin) and is_chosen(coin)) }
  claim all.count(coin => not is_chosen(coin)) == all.size - chosen.size

  pigeonhole(chosen, coin => coin, all.filter(is_chosen))
  pigeonhole(all.filter(is_chosen), coin => coin, chosen)
}
