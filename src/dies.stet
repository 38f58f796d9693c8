// Sorts coins into die groups.
import graph { UnionFind }
import ./census
import ./connection { across, are_coins_of, connected, is_in_order, leads, Walk }
import ./grouping
import ./judgments { Coin, Judgment, Side }

// The dies of every coin that some judgments name. A coin's number is its position in `coins`,
// which is sorted, and a die has the number of its first coin. So nothing here depends on the order
// in which the judgments came.
pub type Dies {
  pub readonly coins: List<Coin>,
  pub readonly fronts: List<Size>,  // the front die of each coin
  pub readonly backs: List<Size>,
  numbers: Map<Coin, Size>,
}

// Whether each coin's label is the number of the first coin that's connected with it.
pub spec fn are_labels(judgments: [Judgment], side: Side, coins: [Coin], labels: [Size]) -> Bool {
  labels.size == coins.size
    and (every number, label in labels { label <= number and labels[label] == label })
    and every i in 0..coins.size, j in 0..coins.size {
      (labels[i] == labels[j]) == connected(judgments, side, coins[i], coins[j])
    }
}

pub spec fn Dies.are_of(self, judgments: [Judgment]) -> Bool {
  are_coins_of(judgments, @coins)
    and are_labels(judgments, :front, @coins, @fronts)
    and are_labels(judgments, :back, @coins, @backs)
}

pub fn Dies.of(judgments: [Judgment]) -> Dies {
  claim result.are_of(judgments)

  // Two coins share a die if, and only if, a chain of judgments says so.
  claim every side: Side, a: Coin, b: Coin {
    result.share(side, a, b) == connected(judgments, side, a, b)
  } by {
    // `group` covers the coins that have numbers, and no judgment names the others.
    if not result.numbers.has(a) { connection.alone(judgments, side, b, a) }
  }

  coins = named_coins(judgments)
  numbers = numbered(coins)
  prove every number, coin in coins { numbers.get(coin) == number }

  fronts = group(judgments, :front, coins, numbers)
  backs = group(judgments, :back, coins, numbers)
  Dies { coins, fronts, backs, numbers }
}

pub fn Dies.on(self, side: Side) -> [Size] {
  match side {
    :front => @fronts
    :back => @backs
  }
}

pub fn Dies.share(self, side: Side, a: Coin, b: Coin) -> Bool {
  first = @numbers.get(a) else return a == b
  second = @numbers.get(b) else return false
  @on(side)[first] == @on(side)[second]
}

// Whether each group is the whole of one die, and each die is listed once, in order.
pub spec fn are_dies_of(judgments: [Judgment], side: Side, all: [List<Coin>]) -> Bool {
  (every coins in all {
    coins.size > 0 and is_in_order(coins) and every coin: Coin {
      coins.has(coin) == connected(judgments, side, coins[0], coin)
    }
  })
    and (every j in 0..all.size, i in 0..j { all[i][0] < all[j][0] })
    and every coin: Coin {
      (any coins in all { coins.has(coin) }) == connection.is_named(judgments, coin)
    }
}

// The coins of each die on one side.
pub fn groups(judgments: [Judgment], side: Side) -> List<List<Coin>> {
  claim are_dies_of(judgments, side, result)

  dies = Dies.of(judgments)
  (all, labels) = (dies.all_numbers(), dies.on(side))
  by_die = grouping.by_key(all, labels)
  found = by_die.map(numbers => dies.names(numbers))
  prove every at, coins in found {
    coins.size > 0 and is_in_order(coins) and every coin: Coin {
      coins.has(coin) == connected(judgments, side, coins[0], coin)
    }
  } by {
    whole_group(judgments, side, dies.coins, labels, all, by_die[at], coins)
  }

  found
}

// The names of the coins that have one label are those of all that are connected with the first.
proof fn whole_group(
  judgments: [Judgment],
  side: Side,
  coins: [Coin],
  labels: [Size],
  all: [Size],
  numbers: [Size],
  names: [Coin],
) {
  require are_coins_of(judgments, coins), are_labels(judgments, side, coins, labels)
  require all.size == coins.size, every at, number in all { number == at }
  require numbers.size > 0, numbers == grouping.with_key_of(all, labels, numbers[0])
  require grouping.is_ascending(numbers)
  require names.size == numbers.size, every at, number in numbers { coins.get(number) == names[at] }
  claim is_in_order(names)
  claim every coin: Coin {
    names.has(coin) == connected(judgments, side, names[0], coin)
  } by {
    if coins.find(coin) is some(number) { prove all[number] == number }
  }
}

pub fn Dies.all_numbers(self) -> List<Size> {
  claim result.size == @coins.size and every at, number in result { number == at }

  List.filled_by(@coins.size, number => number)
}

pub spec fn Dies.are_named(self, numbers: [Size], names: [Coin]) -> Bool {
  names.size == numbers.size and every at, number in numbers { @coins.get(number) == names[at] }
}

pub fn Dies.names(self, numbers: [Size]) -> List<Coin> {
  claim @are_named(numbers, result)

  numbers.map(number => @coins[number])
}

fn numbered(coins: [Coin]) -> Map<Coin, Size> {
  claim every coin in coins { result.has(coin) }
  claim every coin, number in result { number < coins.size and coins[number] == coin }

  var numbers = Map<Coin, Size>()
  for number, coin in coins { numbers[coin] = number }
  numbers
}

fn named_coins(judgments: [Judgment]) -> List<Coin> {
  claim are_coins_of(judgments, result)

  census.named_by(judgments).keys().sorted()
}

// Returns each coin's die on one side.
fn group(judgments: [Judgment], side: Side, coins: [Coin], numbers: Map<Coin, Size>) -> List<Size> {
  proved require every coin, number in numbers { number < coins.size and coins[number] == coin }
  proved require every judgment in judgments { numbers.has(judgment.a) and numbers.has(judgment.b) }
  claim result.size == coins.size
  claim every number, label in result { label <= number and result[label] == label }
  claim every a, i in numbers {
    every b, j in numbers { (result[i] == result[j]) == connected(judgments, side, a, b) }
  }

  var sets = UnionFind.new()
  for at, judgment in judgments {
    invariant are_sound(judgments, side, coins, sets)
    invariant every done in judgments[..at] {
      if done.links(side) {
        sets.smallest_in_set(numbers[done.a]) == sets.smallest_in_set(numbers[done.b])
      }
    }

    if judgment.links(side) {
      proof connection.one_step(judgments, side, at, judgment.a)
      join(edit sets, numbers[judgment.a], numbers[judgment.b], proof_only(judgments), side, coins)
    }
  }

  labels = sets.labels(coins.size)
  prove every a: Coin, b: Coin, walk: Walk {
    if numbers.has(a) and numbers.has(b) and leads(judgments, side, walk.steps, a, b) {
      labels[numbers[a]] == labels[numbers[b]]
    }
  } by {
    label_holds_along(judgments, side, numbers, labels, walk.steps, a, b)
  }

  labels
}

// Whether each set is named after its first coin, and has only coins that are connected.
pub spec fn are_sound(judgments: [Judgment], side: Side, coins: [Coin], sets: UnionFind) -> Bool {
  (every i in 0..coins.size {
    0 <= sets.smallest_in_set(i) <= i
      and sets.smallest_in_set(sets.smallest_in_set(i)) == sets.smallest_in_set(i)
  })
    and every i in 0..coins.size, j in 0..coins.size {
      if sets.smallest_in_set(i) == sets.smallest_in_set(j) {
        connected(judgments, side, coins[i], coins[j])
      }
    }
}

// Merges the sets of two coins that the judgments connect.
pub inline fn join(
  edit sets: UnionFind,
  a: Size,
  b: Size,
  judgments: ProofOnly<List<Judgment>>,
  side: Side,
  coins: [Coin],
) {
  proved require a < coins.size, b < coins.size
  proved require are_sound(judgments, side, coins, sets),
    connected(judgments, side, coins[a], coins[b])
  claim are_sound(judgments, side, coins, sets)

  _ = sets.union(a, b)
  prove every i in 0..coins.size, j in 0..coins.size {
    if sets.smallest_in_set(i) == sets.smallest_in_set(j) {
      connected(judgments, side, coins[i], coins[j])
    }
  } by {
    connection.interchangeable(judgments, side, coins[a], coins[b])
  }
}

proof fn label_holds_along(
  judgments: [Judgment],
  side: Side,
  numbers: Map<Coin, Size>,
  labels: [Size],
  steps: [Int],
  a: Coin,
  b: Coin,
) {
  require every _, number in numbers { number < labels.size }
  require every judgment in judgments { numbers.has(judgment.a) and numbers.has(judgment.b) }
  require every judgment in judgments {
    if judgment.links(side) { labels[numbers[judgment.a]] == labels[numbers[judgment.b]] }
  }

  require numbers.has(a), numbers.has(b), leads(judgments, side, steps, a, b)
  claim labels[numbers[a]] == labels[numbers[b]]

  if steps.last() is some(at) {
    label_holds_along(
      judgments,
      side,
      numbers,
      labels,
      steps[..steps.size - 1],
      a,
      across(judgments[at], b),
    )
  }
}
