// Lays out each die on one side as a tree of its coins, whose links are "same" judgments.
import ./connection { are_tied, connected }
import ./forest
import ./judgments { Coin, Judgment, Side }
import ./search { Links }

// A coin's node is its position in `coins`, which is the order of a depth-first search.
pub type Spanning {
  pub readonly coins: List<Coin> = [],
  pub readonly parents: List<Size> = [],
  pub readonly nodes: Map<Coin, Size> = Map(),
}

// Whether each coin has one node and is tied to its parent, and each die has at most one tree.
pub spec fn Spanning.is_of(self, judgments: [Judgment], side: Side) -> Bool {
  @parents.size == @coins.size
    and forest.is_forest(@parents)
    and (every node, coin in @coins { @nodes.get(coin) == node })
    and (every coin, node in @nodes { @coins.get(node) == coin })
    and every node, parent in @parents {
      if parent < node {
        are_tied(judgments, side, @coins[parent], @coins[node])
      } else {
        every earlier in 0..node {
          not connected(judgments, side, @coins[earlier], @coins[node])
        }
      }
    }
}

pub spec fn Spanning.covers(self, judgments: [Judgment], side: Side) -> Bool {
  every it in judgments {
    if it.side == side { @nodes.has(it.a) and @nodes.has(it.b) }
  }
}

spec fn Spanning.has_whole_dies(self, judgments: [Judgment], side: Side) -> Bool {
  every it in judgments {
    if it.links(side) { @nodes.has(it.a) == @nodes.has(it.b) }
  }
}

pub fn Spanning.of(judgments: [Judgment], links: Links, side: Side) -> Spanning {
  proved require links.are_of(judgments)
  claim result.is_of(judgments, side) and result.covers(judgments, side)

  var trees = Spanning {}
  for judgment in judgments {
    // A die is added whole, so a coin that's still missing is in a die that has no tree.
    invariant trees.is_of(judgments, side) and trees.has_whole_dies(judgments, side)

    if judgment.side != side { continue }
    trees.add_die(judgments, links, side, judgment.a)
    trees.add_die(judgments, links, side, judgment.b)
  }

  trees
}

// Adds a tree for the die of `root`, unless it has one.
fn Spanning.add_die(edit self, judgments: [Judgment], links: Links, side: Side, root: Coin) {
  proved require links.are_of(judgments), @is_of(judgments, side), @has_whole_dies(judgments, side)
  claim @is_of(judgments, side) and @has_whole_dies(judgments, side)
  claim @nodes.has(root) and every coin, _ in old @nodes { @nodes.has(coin) }

  if @nodes.has(root) { return }
  prove every earlier in @coins { not connected(judgments, side, earlier, root) } by {
    connection.stays_inside(judgments, side, earlier, root, coin => @nodes.has(coin))
  }

  var waiting = @add_coin(judgments, links, side, root, @coins.size)
  while waiting.pop() is some((coin, parent)) {
    invariant every (next, node) in waiting {
      node < @coins.size and are_tied(judgments, side, @coins[node], next)
    }

    invariant every known: Coin, next: Coin {
      if @nodes.has(known) and are_tied(judgments, side, known, next) {
        @nodes.has(next) or any it in waiting { it.0 == next }
      }
    }

    if not @nodes.has(coin) {
      waiting.append(@add_coin(judgments, links, side, coin, parent))
    }
  }

  prove every it in judgments {
    if it.links(side) {
      are_tied(judgments, side, it.a, it.b) and are_tied(judgments, side, it.b, it.a)
    }
  }
}

// Returns the coin's neighbors, each with the coin's node as the parent that it would have.
fn Spanning.add_coin(
  edit self,
  judgments: [Judgment],
  links: Links,
  side: Side,
  coin: Coin,
  parent: Size,
) -> List<(Coin, Size)> {
  proved require links.are_of(judgments), @is_of(judgments, side), not @nodes.has(coin)
  proved require if parent == @coins.size {
    every earlier in @coins { not connected(judgments, side, earlier, coin) }
  } else {
    parent < @coins.size and are_tied(judgments, side, @coins[parent], coin)
  }

  claim @is_of(judgments, side)
  claim every next: Coin {
    (any it in result { it.0 == next }) == are_tied(judgments, side, coin, next)
  }

  node = @coins.size
  @nodes[coin] = node
  @coins.push(coin)
  @parents.push(parent)
  links.neighbors(judgments, side, coin).map(other => (other, node))
}

pub spec fn Spanning.is_under(self, coin: Coin, top: Int) -> Bool {
  @nodes.get(coin) is some(node) and forest.is_under(@parents, node, top)
}

pub spec fn Spanning.parts(self, a: Coin, b: Coin, top: Int) -> Bool {
  @is_under(a, top) != @is_under(b, top)
}

// For each node, counts the wanted judgments that have just one of their two coins under it.
pub fn Spanning.crossings(
  self,
  judgments: [Judgment],
  is_wanted: fn(Judgment) -> Bool,
) -> List<Int> {
  proved require forest.is_forest(@parents)
  claim result.size == @parents.size
  claim every top, count in result {
    count == judgments.count(it => is_wanted(it) and @parts(it.a, it.b, top))
  }

  var paths = List<(Size, Size)>()
  for done, judgment in judgments {
    invariant every top: Int {
      paths.count(it => forest.crosses(@parents, it.0, it.1, top))
        == judgments[..done].count(it => is_wanted(it) and @parts(it.a, it.b, top))
    }

    if is_wanted(judgment) { paths.push((@nodes[judgment.a], @nodes[judgment.b])) }
  }

  forest.crossings(@parents, paths)
}
