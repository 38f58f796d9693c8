// Lays out each die on one side as a tree of its coins, whose links are "same" judgments.
import ./forest
import ./judgments { Coin, Judgment, Side }
import ./search { Links }

// A coin's node is its position in `coins`, which is the order of a depth-first search.
pub type Spanning {
  pub readonly coins: List<Coin> = [],
  pub readonly parents: List<Size> = [],
  pub readonly nodes: Map<Coin, Size> = Map(),
}

// It has each coin that a judgment on this side names.
pub fn Spanning.of(judgments: [Judgment], links: Links, side: Side) -> Spanning {
  var trees = Spanning {}
  for judgment in judgments {
    if judgment.side != side { continue }
    trees.add_die(judgments, links, side, judgment.a)
    trees.add_die(judgments, links, side, judgment.b)
  }

  trees
}

// Adds a tree for the die of `root`, unless it has one.
fn Spanning.add_die(edit self, judgments: [Judgment], links: Links, side: Side, root: Coin) {
  if @nodes.has(root) { return }
  var waiting: List<(Coin, Size)> = [(root, @coins.size)]
  while waiting.pop() is some((coin, parent)) {
    if @nodes.has(coin) { continue }
    node = @coins.size
    @nodes[coin] = node
    @coins.push(coin)
    @parents.push(parent)
    waiting.append(links.neighbors(judgments, side, coin).map(other => (other, node)))
  }
}

// For each node, counts the wanted judgments that have just one of their two coins under it.
pub fn Spanning.crossings(
  self,
  judgments: [Judgment],
  is_wanted: fn(Judgment) -> Bool,
) -> List<Int> {
  var paths = List<(Size, Size)>()
  for it in judgments {
    if is_wanted(it) { paths.push((@nodes[it.a], @nodes[it.b])) }
  }

  forest.crossings(@parents, paths)
}
