// Lemmas that carry facts about coins' numbers over to their names.
part of production

spec fn are_pairs_of(dies: Dies, pairs: [(Size, Size)]) -> Bool {
  pairs.size == dies.coins.size and every number, pair in pairs {
    dies.fronts.get(number) == pair.0 and dies.backs.get(number) == pair.1
  }
}

// Whether these are the numbers of all the coins in one chain.
spec fn is_whole_chain(judgments: [Judgment], coins: [Coin], numbers: [Size]) -> Bool {
  numbers.size > 0
    and is_ascending(numbers)
    and (every number in numbers { number < coins.size })
    and every number in 0..coins.size {
      (any it in numbers { it == number }) == linked(judgments, coins[numbers[0]], coins[number])
    }
}

proof fn whole_chain(
  judgments: [Judgment],
  dies: Dies,
  chain_of: [Size],
  all: [Size],
  numbers: [Size],
) {
  require are_labels(on_one_side(judgments), :front, dies.coins, chain_of)
  require all.size == dies.coins.size, every at, number in all { number == at }
  require numbers.size > 0, is_ascending(numbers), numbers == with_key_of(all, chain_of, numbers[0])
  claim is_whole_chain(judgments, dies.coins, numbers)
}

proof fn chain_of_pairings(
  judgments: [Judgment],
  dies: Dies,
  pairs: [(Size, Size)],
  coins: [Size],
  by_dies: [List<Size>],
  found: Chain,
) {
  require are_coins_of(judgments, dies.coins), is_whole_chain(judgments, dies.coins, coins)
  require are_groups(by_dies, coins, pairs), found.pairings.size == by_dies.size
  require every at, it in found.pairings {
    it.is_of(judgments) and dies.are_named(by_dies[at], it.coins)
  }

  claim found.is_of(judgments) and found.first() == dies.coins[coins[0]]

  grouping.covers(by_dies, coins, pairs)
  prove found.first() == dies.coins[coins[0]]
  prove every coin: Coin { found.has(coin) == linked(judgments, found.first(), coin) } by {
    if dies.coins.find(coin) is some(number) {
      prove every at, it in found.pairings {
        it.coins.has(coin) == any n in by_dies[at] { n == number }
      }
    } else {
      connection.alone(on_one_side(judgments), :front, found.first(), coin)
    }
  }
}

proof fn whole_pairing(
  judgments: [Judgment],
  dies: Dies,
  pairs: [(Size, Size)],
  coins: [Size],
  struck: [Size],
  pairing: Pairing,
) {
  require dies.are_of(judgments),
    are_pairs_of(dies, pairs),
    is_whole_chain(judgments, dies.coins, coins)
  require struck.size > 0, is_ascending(struck), struck == with_key_of(coins, pairs, struck[0])
  require dies.are_named(struck, pairing.coins)
  require pairing.front == dies.coins[pairs[struck[0]].0],
    pairing.back == dies.coins[pairs[struck[0]].1]
  claim pairing.is_of(judgments)

  (front, back) = pairs[struck[0]]
  first_by_label(judgments, :front, dies.coins, dies.fronts, front)
  first_by_label(judgments, :back, dies.coins, dies.backs, back)
  prove every coin: Coin {
    pairing.coins.has(coin)
      == (connected(judgments, :front, pairing.front, coin)
        and connected(judgments, :back, pairing.back, coin))
  } by {
    if dies.coins.find(coin) is some(number) {
      if pairs[number] == pairs[struck[0]] {
        // A coin that shares these dies is in this chain.
        connection.die_links(judgments, :front, dies.coins[struck[0]], coin)
        connection.transitive(
          on_one_side(judgments),
          :front,
          dies.coins[coins[0]],
          dies.coins[struck[0]],
          coin,
        )
        prove any n in coins { n == number }
        prove any n in struck { n == number }
      }
    }
  }
}

proof fn first_by_label(
  judgments: [Judgment],
  side: Side,
  coins: [Coin],
  labels: [Size],
  number: Int,
) {
  require is_in_order(coins),
    every judgment in judgments { coins.has(judgment.a) and coins.has(judgment.b) }
  require are_labels(judgments, side, coins, labels), 0 <= number < coins.size
  claim is_first(judgments, side, coins[number]) == (labels[number] == number)
}

spec fn Chain.has_totals_of(self, dies: Dies, pairs: [(Size, Size)], numbers: [Size]) -> Bool {
  @pairings.sum(pairing => pairing.coins.size) == numbers.size
    and @front_dies == first_count(numbers, dies.fronts)
    and @back_dies == first_count(numbers, dies.backs)
    and @pairings.size == first_count(numbers, pairs)
}

proof fn die_count_by_label(
  judgments: [Judgment],
  side: Side,
  dies: Dies,
  labels: [Size],
  numbers: [Size],
  names: [Coin],
) {
  require is_in_order(dies.coins), are_labels(judgments, side, dies.coins, labels)
  require every judgment in judgments { dies.coins.has(judgment.a) and dies.coins.has(judgment.b) }
  require dies.are_named(numbers, names)
  claim die_count(judgments, side, names) == first_count(numbers, labels)

  prove every at, number in numbers {
    is_first(judgments, side, names[at]) == is_first_with_key(labels, number)
  }
}

// One side's dies in a chain, counted from its coins' numbers and from its pairings.
proof fn dies_in_chain(
  judgments: [Judgment],
  side: Side,
  dies: Dies,
  labels: [Size],
  pairs: [(Size, Size)],
  coins: [Size],
  by_dies: [List<Size>],
  pairings: [Pairing],
) {
  require are_coins_of(judgments, dies.coins), are_labels(judgments, side, dies.coins, labels)
  require every coin in coins { coin < labels.size }
  require are_groups(by_dies, coins, pairs), pairings.size == by_dies.size
  require every at, it in pairings { dies.are_named(by_dies[at], it.coins) }
  claim coins.count(coin => labels.get(coin) == coin) == first_count(coins, labels)
  claim pairings.sum(it => die_count(judgments, side, it.coins)) == first_count(coins, labels)

  prove every at, it in pairings {
    die_count(judgments, side, it.coins) == first_count(by_dies[at], labels)
  } by {
    die_count_by_label(judgments, side, dies, labels, by_dies[at], it.coins)
  }

  grouping.firsts_add_up(by_dies, coins, pairs, labels)
}

proof fn chain_totals(
  judgments: [Judgment],
  dies: Dies,
  pairs: [(Size, Size)],
  coins: [Size],
  by_dies: [List<Size>],
  found: Chain,
) {
  require dies.are_of(judgments),
    are_pairs_of(dies, pairs),
    is_whole_chain(judgments, dies.coins, coins)
  require are_groups(by_dies, coins, pairs), every group in by_dies { is_ascending(group) }
  require found.pairings.size == by_dies.size
  require every at, it in found.pairings { dies.are_named(by_dies[at], it.coins) }
  require found.front_dies == coins.count(coin => dies.fronts.get(coin) == coin)
  require found.back_dies == coins.count(coin => dies.backs.get(coin) == coin)
  claim found.counts_its_dies(judgments) and found.has_totals_of(dies, pairs, coins)

  dies_in_chain(judgments, :front, dies, dies.fronts, pairs, coins, by_dies, found.pairings)
  dies_in_chain(judgments, :back, dies, dies.backs, pairs, coins, by_dies, found.pairings)
  grouping.sizes_add_up(by_dies, coins, pairs)
  grouping.sums_agree(found.pairings, pairing => pairing.coins.size, by_dies, group => group.size)
  prove every number in coins {
    every earlier in 0..number {
      if pairs.get(earlier) == pairs.get(number) {
        any it in coins { it == earlier }
      }
    }
  } by {
    connection.die_links(judgments, :front, dies.coins[number], dies.coins[earlier])
    connection.transitive(
      on_one_side(judgments),
      :front,
      dies.coins[coins[0]],
      dies.coins[number],
      dies.coins[earlier],
    )
  }

  grouping.one_first_each(by_dies, coins, pairs)
}

proof fn first_by_pair(judgments: [Judgment], dies: Dies, pairs: [(Size, Size)], number: Int) {
  require dies.are_of(judgments), are_pairs_of(dies, pairs), 0 <= number < dies.coins.size
  claim is_first_of_pairing(judgments, dies.coins[number]) == is_first_with_key(pairs, number)
}

// The chains' totals add up to the whole study's.
proof fn totals(
  judgments: [Judgment],
  dies: Dies,
  pairs: [(Size, Size)],
  chain_of: [Size],
  all: [Size],
  by_chain: [List<Size>],
  found: [Chain],
) {
  require dies.are_of(judgments), are_pairs_of(dies, pairs)
  require are_labels(on_one_side(judgments), :front, dies.coins, chain_of)
  require all.size == dies.coins.size, every at, number in all { number == at }
  require are_groups(by_chain, all, chain_of), every group in by_chain { is_ascending(group) }
  require found.size == by_chain.size
  require every at, it in found { it.has_totals_of(dies, pairs, by_chain[at]) }
  claim found.sum(it => it.pairings.sum(pairing => pairing.coins.size)) == dies.coins.size
  claim found.sum(it => it.front_dies) == die_count(judgments, :front, dies.coins)
  claim found.sum(it => it.back_dies) == die_count(judgments, :back, dies.coins)
  claim found.sum(it => it.pairings.size)
    == dies.coins.count(coin => is_first_of_pairing(judgments, coin))
  claim found.size == die_count(on_one_side(judgments), :front, dies.coins)

  grouping.sizes_add_up(by_chain, all, chain_of)

  grouping.sums_agree(
    found,
    it => it.front_dies,
    by_chain,
    group => first_count(group, dies.fronts),
  )
  grouping.firsts_add_up(by_chain, all, chain_of, dies.fronts)
  die_count_by_label(judgments, :front, dies, dies.fronts, all, dies.coins)

  grouping.sums_agree(found, it => it.back_dies, by_chain, group => first_count(group, dies.backs))
  grouping.firsts_add_up(by_chain, all, chain_of, dies.backs)
  die_count_by_label(judgments, :back, dies, dies.backs, all, dies.coins)

  grouping.sums_agree(found, it => it.pairings.size, by_chain, group => first_count(group, pairs))
  grouping.firsts_add_up(by_chain, all, chain_of, pairs)
  prove every number, coin in dies.coins {
    is_first_of_pairing(judgments, coin) == is_first_with_key(pairs, number)
  } by {
    first_by_pair(judgments, dies, pairs, number)
  }

  grouping.counts_agree(
    dies.coins,
    coin => is_first_of_pairing(judgments, coin),
    all,
    number => is_first_with_key(pairs, number),
  )

  grouping.one_first_each(by_chain, all, chain_of)
  die_count_by_label(on_one_side(judgments), :front, dies, chain_of, all, dies.coins)
}
