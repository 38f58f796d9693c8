// Sorts coins into die groups.
import graph { UnionFind }
import ./judgments { Coin, Judgment, Side }

// The dies of every coin that some judgments name. A coin's number is its position in `coins`,
// which is sorted, and a die has the number of its first coin. So nothing here depends on the order
// in which the judgments came.
pub type Dies {
  pub readonly coins: List<Coin>,
  pub readonly fronts: List<Size>,  // the front die of each coin
  pub readonly backs: List<Size>,
  numbers: Map<Coin, Size>,
}

pub fn Dies.of(judgments: [Judgment]) -> Dies {
  coins = named_coins(judgments)
  var numbers = Map<Coin, Size>()
  for number, coin in coins { numbers[coin] = number }

  fronts = group(judgments, :front, coins, numbers)
  backs = group(judgments, :back, coins, numbers)
  Dies { coins, fronts, backs, numbers }
}

pub fn Dies.on(self, side: Side) -> [Size] {
  match side {
    :front => @fronts
    :back => @backs
  }
}

pub fn Dies.share(self, side: Side, a: Coin, b: Coin) -> Bool {
  first = @numbers.get(a) else return a == b
  second = @numbers.get(b) else return false
  @on(side)[first] == @on(side)[second]
}

// The coins of each die on one side.
pub fn Dies.groups(self, side: Side) -> List<List<Coin>> {
  var by_die = Map<Size, List<Coin>>()
  for coin, die in @on(side) { by_die.get_or_insert(die, []).push(@coins[coin]) }
  by_die.values()
}

fn named_coins(judgments: [Judgment]) -> List<Coin> {
  var named = Set<Coin>()
  for judgment in judgments {
    named.add(judgment.a)
    named.add(judgment.b)
  }

  named.keys().sorted()
}

// Returns each coin's die on one side.
fn group(judgments: [Judgment], side: Side, coins: [Coin], numbers: Map<Coin, Size>) -> List<Size> {
  var sets = UnionFind.new()
  for judgment in judgments {
    if judgment.links(side) { _ = sets.union(numbers[judgment.a], numbers[judgment.b]) }
  }

  sets.labels(coins.size)
}
