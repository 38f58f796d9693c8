// Lemmas about what stays connected when one "same" judgment is gone.
part of clearing

proof fn connected_if_tied(judgments: [Judgment], side: Side, a: Coin, b: Coin) {
  require are_tied(judgments, side, a, b)
  claim connected(judgments, side, a, b) and connected(judgments, side, b, a)

  if judgments.find_where(it => ties(it, side, a) and across(it, a) == b) is some(at) {
    connection.one_step(judgments, side, at, a)
  }
}

proof fn connected_upward(
  judgments: [Judgment],
  side: Side,
  trees: Spanning,
  node: Size,
  top: Size,
) {
  require trees.is_of(judgments, side), node < trees.coins.size
  require forest.is_under(trees.parents, node, top)
  claim connected(judgments, side, trees.coins[top], trees.coins[node])
  decreases node

  if node != top {
    parent = trees.parents[node]
    connected_upward(judgments, side, trees, parent, top)
    connected_if_tied(judgments, side, trees.coins[parent], trees.coins[node])
    connection.transitive(judgments, side, trees.coins[top], trees.coins[parent], trees.coins[node])
  }
}

// Whether the tree's path between two nodes goes straight from one of the judgment's coins to the
// other.
spec fn is_on_path(trees: Spanning, judgment: Judgment, from: Int, to: Int) -> Bool {
  trees.nodes.get(judgment.a) is some(a)
    and trees.nodes.get(judgment.b) is some(b)
    and a != b
    and trees.parents.get(max(a, b)) == min(a, b)
    and forest.crosses(trees.parents, from, to, max(a, b))
}

proof fn kept_by_path(
  judgments: [Judgment],
  side: Side,
  trees: Spanning,
  at: Int,
  a: Size,
  b: Size,
) {
  require trees.is_of(judgments, side), 0 <= at < judgments.size
  require a < trees.coins.size, b < trees.coins.size
  require connected(judgments, side, trees.coins[a], trees.coins[b])
  require not is_on_path(trees, judgments[at], a, b)
  claim connected(without(judgments, at), side, trees.coins[a], trees.coins[b])
  decreases (a + b, a)

  (rest, coins) = (without(judgments, at), trees.coins)
  if a > b {
    connection.symmetric(judgments, side, coins[a], coins[b])
    kept_by_path(judgments, side, trees, at, b, a)
  } else if a < b {
    // No root is connected with an earlier node, so `b` has a parent, and the path goes through it.
    parent = trees.parents[b]
    connection.transitive(judgments, side, coins[a], coins[b], coins[parent])
    kept_by_path(judgments, side, trees, at, a, parent)
    connected_if_tied(rest, side, coins[parent], coins[b])
  }
}

// If the judgment's own coins stay connected without it, then so do any others.
proof fn not_missed(judgments: [Judgment], side: Side, at: Int, a: Coin, b: Coin) {
  require 0 <= at < judgments.size, connected(judgments, side, a, b)
  require if judgments[at].links(side) {
    connected(without(judgments, at), side, judgments[at].a, judgments[at].b)
  }

  claim connected(without(judgments, at), side, a, b)

  rest = without(judgments, at)
  prove every other, it in judgments {
    if it.links(side) {
      connected(rest, side, a, it.a) == connected(rest, side, a, it.b)
    }
  } by {
    if other != at { connected_if_tied(rest, side, it.a, it.b) }
    connection.interchangeable(rest, side, it.a, it.b)
  }

  connection.stays_inside(judgments, side, a, b, coin => connected(rest, side, a, coin))
}

spec fn leaves(trees: Spanning, side: Side, top: Int, judgment: Judgment) -> Bool {
  judgment.links(side) and trees.parts(judgment.a, judgment.b, top)
}

// Whether the judgment at `at` is a "same" one in these trees, and `top` is the later of its nodes.
spec fn ends_at(judgments: [Judgment], side: Side, trees: Spanning, at: Int, top: Int) -> Bool {
  trees.is_of(judgments, side)
    and trees.covers(judgments, side)
    and 0 <= at < judgments.size
    and judgments[at].links(side)
    and top == max(trees.nodes[judgments[at].a], trees.nodes[judgments[at].b])
}

// A second judgment that leaves the coins under `top` gives a way round the first.
proof fn way_round(
  judgments: [Judgment],
  side: Side,
  trees: Spanning,
  at: Int,
  top: Size,
  other: Judgment,
) {
  require ends_at(judgments, side, trees, at, top)
  require without(judgments, at).has(other), leaves(trees, side, top, other)
  claim connected(without(judgments, at), side, judgments[at].a, judgments[at].b)

  (rest, coins, gone) = (without(judgments, at), trees.coins, judgments[at])
  above = min(trees.nodes[gone.a], trees.nodes[gone.b])
  inside = if trees.is_under(other.a, top) { other.a } else { other.b }
  outside = across(other, inside)

  // All four coins are in one die.
  connected_upward(judgments, side, trees, trees.nodes[inside], top)
  connected_if_tied(judgments, side, coins[above], coins[top])
  connected_if_tied(judgments, side, inside, outside)
  connection.transitive(judgments, side, coins[above], coins[top], inside)

  // The way goes down the tree from `top`, across `other`, and back through the rest of the tree.
  kept_by_path(judgments, side, trees, at, top, trees.nodes[inside])
  kept_by_path(judgments, side, trees, at, above, trees.nodes[outside])
  connected_if_tied(rest, side, inside, outside)
  connection.transitive(rest, side, coins[top], inside, outside)
  connection.symmetric(rest, side, coins[above], outside)
}

spec fn is_bridge(
  judgments: [Judgment],
  side: Side,
  trees: Spanning,
  gone: Judgment,
  top: Int,
) -> Bool {
  gone.a != gone.b and judgments.count(it => leaves(trees, side, top, it)) == 1
}

proof fn parted_by_bridge(
  judgments: [Judgment],
  side: Side,
  trees: Spanning,
  at: Int,
  top: Size,
  a: Coin,
  b: Coin,
) {
  require ends_at(judgments, side, trees, at, top)
  require trees.nodes.has(a), trees.nodes.has(b), connected(judgments, side, a, b)
  claim connected(without(judgments, at), side, a, b)
    != (is_bridge(judgments, side, trees, judgments[at], top) and trees.parts(a, b, top))

  (rest, gone) = (without(judgments, at), judgments[at])
  prove leaves(trees, side, top, gone) == (gone.a != gone.b)
  if gone.a == gone.b or not trees.parts(a, b, top) {
    kept_by_path(judgments, side, trees, at, trees.nodes[a], trees.nodes[b])
  } else if rest.first_where(it => leaves(trees, side, top, it)) is some(other) {
    way_round(judgments, side, trees, at, top, other)
    not_missed(judgments, side, at, a, b)
  } else {
    connection.stays_inside(rest, side, a, b, coin => trees.is_under(coin, top))
  }
}

proof fn count_without(judgments: [Judgment], at: Int, test: fn(Judgment) -> Bool) {
  require 0 <= at < judgments.size
  claim without(judgments, at).count(test) == judgments.count(test) - Int(test(judgments[at]))
}

proof fn total_is_count(judgments: [Judgment]) {
  claim contradicted(judgments).size == judgments.count(it => is_contradicted(judgments, it))
}

spec fn is_denied_across(
  judgments: [Judgment],
  side: Side,
  trees: Spanning,
  top: Int,
  denial: Judgment,
) -> Bool {
  denial.side == side
    and is_contradicted(judgments, denial)
    and trees.parts(denial.a, denial.b, top)
}

proof fn cleared_by_bridge(judgments: [Judgment], side: Side, trees: Spanning, at: Int, top: Size) {
  require ends_at(judgments, side, trees, at, top)
  claim cleared_by(judgments, at)
    == if is_bridge(judgments, side, trees, judgments[at], top) {
      judgments.count(it => is_denied_across(judgments, side, trees, top, it))
    } else {
      0
    }

  (rest, splits) = (without(judgments, at), is_bridge(judgments, side, trees, judgments[at], top))
  prove every it in judgments {
    is_contradicted(rest, it)
      == (is_contradicted(judgments, it)
        and not (splits and is_denied_across(judgments, side, trees, top, it)))
  } by {
    if is_contradicted(rest, it) {
      connection.kept_among_more(rest, judgments, it.side, it.a, it.b)
    }

    if is_contradicted(judgments, it) {
      if it.side == side {
        parted_by_bridge(judgments, side, trees, at, top, it.a, it.b)
      } else {
        not_missed(judgments, it.side, at, it.a, it.b)
      }
    }
  }

  total_is_count(judgments)
  count_without(judgments, at, it => is_contradicted(rest, it))
}
