// Which coins are in a study.
import ./connection { is_in_order, is_named }
import ./judgments { Coin, Judgment }

pub fn named_by(judgments: [Judgment]) -> Set<Coin> {
  claim every coin: Coin { result.has(coin) == is_named(judgments, coin) }

  var named = Set<Coin>()
  for judgment in judgments {
    named.add(judgment.a)
    named.add(judgment.b)
  }

  named
}

// Whether `listed` has just the coins that `these` name and `others` don't, each once and in order.
pub spec fn are_only_in(these: [Judgment], others: [Judgment], listed: [Coin]) -> Bool {
  is_in_order(listed) and every coin: Coin {
    listed.has(coin) == (is_named(these, coin) and not is_named(others, coin))
  }
}

// Returns the coins that are only named before, and those that are only named after.
pub fn removed_and_added(before: [Judgment], after: [Judgment]) -> (List<Coin>, List<Coin>) {
  claim are_only_in(before, after, result.0) and are_only_in(after, before, result.1)

  (was, now) = (named_by(before), named_by(after))
  (was.difference(now).keys().sorted(), now.difference(was).keys().sorted())
}
