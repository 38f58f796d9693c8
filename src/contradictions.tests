import ./model { Drawn, judged }

test "a contradiction has the shorter of two chains, in order" {
  found = page(judged("A=B B=C C=D D=E E=F F=A A!E"), 0)
  expect found == Page { total: 1, items: [Contradiction { denial: 6, chain: [5, 4] }] }
}

test "fronts and backs don't contradict each other" {
  expect is_consistent(judged("A=B A!B/back"))
  expect is_consistent(judged("A=B B=C/back A!C A!C/back"))
  expect not is_consistent(judged("A=B/back B!A/back"))
}

test "a chain takes no shortcut by the other side, or by a denial" {
  found = page(judged("A=C/back A!C A=B B=C"), 0)
  expect found.items == [Contradiction { denial: 1, chain: [2, 3] }]
}

test "a page ends at either limit, but never cuts a chain short" {
  judgments = judged("A=B B=C C=D A!D A!C A!B")
  expect page(judgments, 0, PageLimits { max_items: 2 }).items.map(it => it.denial) == [3, 4]
  expect page(judgments, 0, PageLimits { max_links: 1 }).items.map(it => it.chain.size) == [3]
  expect page(judgments, 3) == Page { total: 3, items: [] }
}

test "the pages show each of the model's contradictions with a shortest chain" (
  drawn: List<Drawn>,
) {
  judgments = model.judgments_of(drawn)
  var shown = List<Contradiction>()
  loop {
    items = page(judgments, shown.size, PageLimits { max_items: 2, max_links: 3 }).items
    if items.is_empty() { break }
    shown.append(items)
  }

  expect page(judgments, 0).total == shown.size
  expect is_consistent(judgments) == shown.is_empty()
  for at, denial in judgments {
    distance = model.distance(judgments, [denial.side], denial.a, denial.b)
    chains = shown.filter(it => it.denial == at).map(it => it.chain)
    expect chains.size == if denial.verdict is :different and distance is not none { 1 } else { 0 }
    for chain in chains {
      expect distance == chain.size
      expect model.is_chain_against(denial, chain.map(position => judgments[position]))
    }
  }
}
