test "a path crosses the links up from each end to where they meet" {
  // Two trees: 0 has the branches 1-2 and 3, and 4 has just 5.
  parents: List<Size> = [0, 0, 1, 0, 4, 4]
  expect crossings(parents, [(2, 3), (1, 2), (5, 4), (3, 3)]) == [0, 1, 2, 1, 0, 1]
}

fn ancestors(parents: [Size], node: Size) -> List<Size> {
  var found: List<Size> = [node], at = node
  while parents[at] != at {
    at = parents[at]
    found.push(at)
  }

  found
}

// Each node's parent is one of the last few, so the tree is deep enough for long jumps.
test "the counts are those of walking each path" (gaps: [u8; 60], ends: List<(u8, u8)>) {
  parents = List.filled_by(gaps.size, node => Size(max(node - 1 - Int(gaps[node]) % 3, 0)))
  paths = ends.map(it => (Size(it.0 % 60), Size(it.1 % 60)))
  above = paths.map(it => (ancestors(parents, it.0), ancestors(parents, it.1)))
  expect crossings(parents, paths)
    == List.filled_by(parents.size, top => Int(above.count(it => it.0.has(top) != it.1.has(top))))
}
