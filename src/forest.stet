// Counts the paths that cross each link of a forest. Its nodes are numbered from 0, and `parents`
// has each one's parent, which comes before it. A root is its own parent.

pub spec fn is_forest(parents: [Size]) -> Bool {
  every node, parent in parents { parent <= node }
}

// Goes up from `node` to the first node that's at most `limit`, or else to its root.
pub spec fn climb(parents: [Size], node: Int, limit: Int) -> Int {
  decreases max(node, 0)
  claim result <= node

  parent = parents.get(node) else return node
  if node > limit and parent < node { climb(parents, parent, limit) } else { node }
}

// Whether `top` is `node`, or one of its ancestors.
pub spec fn is_under(parents: [Size], node: Int, top: Int) -> Bool {
  climb(parents, node, top) == top
}

// Whether the path between two nodes takes the link from `top` to its parent.
pub spec fn crosses(parents: [Size], a: Int, b: Int, top: Int) -> Bool {
  is_under(parents, a, top) != is_under(parents, b, top)
}

// For each node, counts the paths that take the link to its parent. A path is given by its two
// ends. However long it is, it costs about log n steps if the nodes are numbered depth first.
pub fn crossings(parents: [Size], paths: [(Size, Size)]) -> List<Int> {
  proved require is_forest(parents)
  claim result.size == parents.size
  claim every top, count in result {
    count == paths.count(it => crosses(parents, it.0, it.1, top))
  }

  jumps = jumps_in(parents)
  starts = counts_under(parents, paths.map(it => it.0))
  ends = counts_under(parents, paths.map(it => it.1))
  meetings = paths.map(it => meeting(parents, jumps, it.0, it.1))
  both = counts_under(parents, meetings)
  prove every top in 0..parents.size {
    paths.count(it => crosses(parents, it.0, it.1, top)) == starts[top] + ends[top] - 2 * both[top]
  } by {
    crossings_by_ends(parents, paths, meetings, top)
  }

  List.filled_by(parents.size, top => starts[top] + ends[top] - 2 * both[top])
}

// For each node, counts the `marked` ones that are under it.
fn counts_under(parents: [Size], marked: [Size]) -> List<Int> {
  proved require is_forest(parents)
  claim result.size == parents.size
  claim every top, count in result { count == marked.count(it => is_under(parents, it, top)) }

  var counts = List.filled(parents.size, 0)
  for done, node in marked {
    invariant every top, count in counts { count == marked[..done].count(it => it == top) }

    counts[node] += 1
  }

  for node in reverse 0..parents.size {
    // Each mark has been carried up through the nodes that are done.
    invariant every top, count in counts {
      count == marked.count(it => climb(parents, it, max(top, node - 1)) == top)
    }

    proof carried_up(parents, marked, node)
    if parents[node] < node { counts[parents[node]] += counts[node] }
  }

  counts
}

spec fn are_ancestors(parents: [Size], jumps: [Size]) -> Bool {
  every node, jump in jumps { is_under(parents, node, jump) }
}

// Gives each node an ancestor that's 1, 3, 7 or some other 2^k - 1 links up, so that a few jumps
// and steps reach any other. These are Myers's skew-binary jump pointers.
fn jumps_in(parents: [Size]) -> List<Size> {
  proved require is_forest(parents)
  claim are_ancestors(parents, result)

  var jumps = copy parents, lengths = List.filled(parents.size, 1)
  for node, parent in parents {
    landing = jumps[parent]
    proof climbs_through(parents, parent, landing)
    if landing < parent and lengths[parent] == lengths[landing] {
      jumps[node] = jumps[landing]
      lengths[node] = 2 * lengths[parent] + 1
    }
  }

  jumps
}

// The lowest node that both of these are under.
fn meeting(parents: [Size], jumps: [Size], a: Size, b: Size) -> Size {
  proved require is_forest(parents), are_ancestors(parents, jumps)
  claim every top: Int {
    is_under(parents, result, top) == (is_under(parents, a, top) and is_under(parents, b, top))
  }

  var earlier = min(a, b), later = max(a, b)
  while earlier < later {
    invariant every top: Int {
      (is_under(parents, earlier, top) and is_under(parents, later, top))
        == (is_under(parents, a, top) and is_under(parents, b, top))
    }

    if parents[later] == later { panic("a path's ends are in one tree") }
    above = if jumps[later] >= earlier { jumps[later] } else { parents[later] }
    proof climbs_through(parents, later, above)
    later = max(earlier, above)
    earlier = min(earlier, above)
  }

  earlier
}

proof fn climbs_through(parents: [Size], node: Int, stop: Int) {
  claim every limit: Int {
    if limit <= stop {
      climb(parents, node, limit) == climb(parents, climb(parents, node, stop), limit)
    }
  }

  decreases max(node, 0)

  if parents.get(node) is some(parent) and parent < node { climbs_through(parents, parent, stop) }
}

proof fn carried_up(parents: [Size], marked: [Size], node: Size) {
  require is_forest(parents), node < parents.size
  claim every top in 0..node {
    marked.count(it => climb(parents, it, node - 1) == top)
      == marked.count(it => climb(parents, it, node) == top)
        + if parents[node] == top { marked.count(it => is_under(parents, it, node)) } else { 0 }
  }

  prove every it in marked {
    climb(parents, it, node - 1)
      == if is_under(parents, it, node) { parents[node] } else { climb(parents, it, node) }
  } by {
    climbs_through(parents, it, node)
  }
}

proof fn crossings_by_ends(parents: [Size], paths: [(Size, Size)], meetings: [Size], top: Int) {
  require meetings.size == paths.size,
    every at, it in paths {
      is_under(parents, meetings[at], top)
        == (is_under(parents, it.0, top) and is_under(parents, it.1, top))
    }

  claim paths.count(it => crosses(parents, it.0, it.1, top))
    == paths.count(it => is_under(parents, it.0, top))
      + paths.count(it => is_under(parents, it.1, top))
      - 2 * meetings.count(it => is_under(parents, it, top))

  if paths.size > 0 {
    crossings_by_ends(parents, paths[..paths.size - 1], meetings[..paths.size - 1], top)
  }
}
