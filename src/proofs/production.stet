// Lemmas that carry facts about coins' numbers over to their names.
part of production

spec fn are_pairs_of(dies: Dies, pairs: [(Size, Size)]) -> Bool {
  pairs.size == dies.coins.size and every number, pair in pairs {
    dies.fronts.get(number) == pair.0 and dies.backs.get(number) == pair.1
  }
}

// Whether these are the numbers of all the coins in one chain.
spec fn is_whole_chain(judgments: [Judgment], coins: [Coin], numbers: [Size]) -> Bool {
  numbers.size > 0
    and is_ascending(numbers)
    and (every number in numbers { number < coins.size })
    and every number in 0..coins.size {
      (any it in numbers { it == number }) == linked(judgments, coins[numbers[0]], coins[number])
    }
}

proof fn whole_chain(
  judgments: [Judgment],
  dies: Dies,
  chain_of: [Size],
  all: [Size],
  numbers: [Size],
) {
  require are_labels(on_one_side(judgments), :front, dies.coins, chain_of)
  require all.size == dies.coins.size, every at, number in all { number == at }
  require numbers.size > 0, is_ascending(numbers), numbers == with_key_of(all, chain_of, numbers[0])
  claim is_whole_chain(judgments, dies.coins, numbers)
  prove every number in 0..dies.coins.size {
    all[number] == number and numbers.has(all[number]) == (chain_of[number] == chain_of[numbers[0]])
  }
}

proof fn chain_of_pairings(
  judgments: [Judgment],
  dies: Dies,
  pairs: [(Size, Size)],
  coins: [Size],
  by_dies: [List<Size>],
  found: Chain,
) {
  require are_coins_of(judgments, dies.coins), is_whole_chain(judgments, dies.coins, coins)
  require are_groups(by_dies, coins, pairs), found.pairings.size == by_dies.size
  require every at, it in found.pairings {
    it.is_of(judgments) and dies.are_named(by_dies[at], it.coins)
  }

  claim found.is_of(judgments) and found.first() == dies.coins[coins[0]]

  grouping.covers(by_dies, coins, pairs)
  prove found.first() == dies.coins[coins[0]]
  prove every coin: Coin { found.has(coin) == linked(judgments, found.first(), coin) } by {
    if dies.coins.find(coin) is some(number) {
      prove every at, it in found.pairings {
        it.coins.has(coin) == any n in by_dies[at] { n == number }
      }
    } else {
      connection.alone(on_one_side(judgments), :front, found.first(), coin)
    }
  }
}

proof fn whole_pairing(
  judgments: [Judgment],
  dies: Dies,
  pairs: [(Size, Size)],
  coins: [Size],
  struck: [Size],
  pairing: Pairing,
) {
  require dies.are_of(judgments),
    are_pairs_of(dies, pairs),
    is_whole_chain(judgments, dies.coins, coins)
  require struck.size > 0, is_ascending(struck), struck == with_key_of(coins, pairs, struck[0])
  require dies.are_named(struck, pairing.coins)
  require pairing.front == dies.coins[pairs[struck[0]].0],
    pairing.back == dies.coins[pairs[struck[0]].1]
  claim pairing.is_of(judgments)

  (front, back) = pairs[struck[0]]
  first_by_label(judgments, :front, dies.coins, dies.fronts, front)
  first_by_label(judgments, :back, dies.coins, dies.backs, back)
  prove every coin: Coin {
    pairing.coins.has(coin)
      == (connected(judgments, :front, pairing.front, coin)
        and connected(judgments, :back, pairing.back, coin))
  } by {
    if dies.coins.find(coin) is some(number) {
      prove connected(judgments, :front, pairing.front, coin) == (pairs[number].0 == front)
      prove connected(judgments, :back, pairing.back, coin) == (pairs[number].1 == back)
      if pairs[number] == pairs[struck[0]] {
        // A coin that shares these dies is in this chain.
        connection.die_links(judgments, :front, dies.coins[struck[0]], coin)
        connection.transitive(
          on_one_side(judgments),
          :front,
          dies.coins[coins[0]],
          dies.coins[struck[0]],
          coin,
        )
        prove any n in coins { n == number }
        prove any n in struck { n == number }
      }
    } else {
      connection.alone(judgments, :front, pairing.front, coin)
    }
  }
}

proof fn first_by_label(
  judgments: [Judgment],
  side: Side,
  coins: [Coin],
  labels: [Size],
  number: Int,
) {
  require is_in_order(coins),
    every judgment in judgments { coins.has(judgment.a) and coins.has(judgment.b) }
  require are_labels(judgments, side, coins, labels), 0 <= number < coins.size
  claim is_first(judgments, side, coins[number]) == (labels[number] == number)

  prove connected(judgments, side, coins[number], coins[labels[number]])
  prove every other: Coin {
    if labels[number] == number and connected(judgments, side, coins[number], other) {
      coins[number] <= other
    }
  } by {
    if coins.find(other) is some(at) {
      prove labels[at] == number
    } else {
      connection.alone(judgments, side, coins[number], other)
    }
  }
}
