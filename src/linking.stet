// Finds which coins are in one chain of production.
import graph { UnionFind }
import ./connection { across, are_coins_of, leads, on_one_side, Walk }
import ./dies { are_labels, are_sound, Dies, join }
import ./judgments { Coin, Judgment }

// Returns the chain of production of each coin, which has the number of its first coin.
pub fn chain_labels(dies: Dies, judgments: ProofOnly<List<Judgment>>) -> List<Size> {
  proved require dies.are_of(judgments)
  claim are_labels(on_one_side(judgments), :front, dies.coins, result)

  spec merged = on_one_side(judgments)
  var sets = UnionFind.new()
  for coin in 0..dies.coins.size {
    // The sets never hold too much, and each coin that's done is with both of its dies.
    invariant are_sound(merged, :front, dies.coins, sets)
    invariant every done in 0..coin {
      sets.smallest_in_set(done) == sets.smallest_in_set(dies.fronts[done])
        and sets.smallest_in_set(done) == sets.smallest_in_set(dies.backs[done])
    }

    proof connection.die_links(judgments, :front, dies.coins[coin], dies.coins[dies.fronts[coin]])
    proof connection.die_links(judgments, :back, dies.coins[coin], dies.coins[dies.backs[coin]])
    join(edit sets, coin, dies.fronts[coin], proof_only(merged), :front, dies.coins)
    join(edit sets, coin, dies.backs[coin], proof_only(merged), :front, dies.coins)
  }

  labels = sets.labels(dies.coins.size)

  // Nor do they hold too little: no "same" judgment, and so no chain of them, leaves a set.
  prove every at, judgment in judgments {
    if judgment.verdict is :same {
      every i in 0..dies.coins.size, j in 0..dies.coins.size {
        if dies.coins[i] == judgment.a and dies.coins[j] == judgment.b { labels[i] == labels[j] }
      }
    }
  } by {
    connection.one_step(judgments, judgment.side, at, judgment.a)
  }

  prove every i in 0..dies.coins.size, j in 0..dies.coins.size, walk: Walk {
    if leads(merged, :front, walk.steps, dies.coins[i], dies.coins[j]) { labels[i] == labels[j] }
  } by {
    chain_holds_along(judgments, dies.coins, labels, walk.steps, i, j)
  }

  labels
}

proof fn chain_holds_along(
  judgments: [Judgment],
  coins: [Coin],
  labels: [Size],
  steps: [Int],
  from: Int,
  to: Int,
) {
  require are_coins_of(judgments, coins), labels.size == coins.size
  require 0 <= from < coins.size, 0 <= to < coins.size
  require every judgment in judgments {
    if judgment.verdict is :same {
      every i in 0..coins.size, j in 0..coins.size {
        if coins[i] == judgment.a and coins[j] == judgment.b { labels[i] == labels[j] }
      }
    }
  }

  require leads(on_one_side(judgments), :front, steps, coins[from], coins[to])
  claim labels[from] == labels[to]

  if steps.last() is some(at) {
    if coins.find(across(judgments[at], coins[to])) is some(nearer) {
      chain_holds_along(judgments, coins, labels, steps[..steps.size - 1], from, nearer)
    }
  }
}
