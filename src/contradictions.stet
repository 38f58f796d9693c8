// Finds the judgments that call two coins different, though others put them in one die group.
import ./connection { connected, is_shortest }
import ./dies { Dies }
import ./judgments { Judgment }
import ./search { Links }

// Positions in a list of judgments: a "different" one, and the "same" ones that lead from its coin
// `a` to its coin `b`.
pub data Contradiction { denial: Size, chain: List<Size> }

// `total` counts the contradictions on all of the pages.
pub data Page { total: Size, items: List<Contradiction> }

// A page ends at `max_items` contradictions, or once their chains have `max_links` judgments.
pub data PageLimits { max_items: Size = 50, max_links: Size = 10_000 }
  where max_items > 0, max_links > 0

pub spec fn is_contradicted(judgments: [Judgment], judgment: Judgment) -> Bool {
  judgment.verdict is :different and connected(judgments, judgment.side, judgment.a, judgment.b)
}

pub spec fn contradicted(judgments: [Judgment]) -> [Int] {
  range_list(0, judgments.size).filter(at => is_contradicted(judgments, judgments[at]))
}

pub fn is_consistent(judgments: [Judgment]) -> Bool {
  claim result == every judgment in judgments { not is_contradicted(judgments, judgment) }

  // No die group has two coins that were judged different.
  claim if result {
    every judgment in judgments {
      if judgment.verdict is :different {
        not Dies.of(judgments).share(judgment.side, judgment.a, judgment.b)
      }
    }
  }

  denials(judgments).is_empty()
}

// Returns the contradictions that follow the first `skipped`, in the order of their denials.
pub fn page(judgments: [Judgment], skipped: Size, limits: PageLimits = PageLimits {}) -> Page {
  // Paging reaches every contradiction, and nothing else.
  claim result.total == contradicted(judgments).size
  claim result.items.is_empty() == (skipped >= result.total)
  claim every at, item in result.items { contradicted(judgments).get(skipped + at) == item.denial }
  claim every item in result.items { is_explained(judgments, item) }

  all = denials(judgments)
  if skipped >= all.size { return Page { total: all.size, items: [] } }

  links = Links.of(judgments)
  var items = List<Contradiction>(), link_count = 0
  for done, denial in all[skipped..] {
    invariant items.size == done and (done > 0 or link_count == 0)

    if items.size >= limits.max_items or link_count >= limits.max_links { break }
    judgment = judgments[denial]
    chain = search.shortest_chain(judgments, links, judgment.side, judgment.a, judgment.b)
      else panic("coins that share a die are linked by a chain")
    link_count += chain.size
    items.push(Contradiction { denial, chain })
  }

  Page { total: all.size, items }
}

pub spec fn is_explained(judgments: [Judgment], item: Contradiction) -> Bool {
  judgments.get(item.denial) is some(denial)
    and is_shortest(judgments, denial.side, item.chain, denial.a, denial.b)
}

// The positions of the judgments that the others contradict.
fn denials(judgments: [Judgment]) -> List<Size> {
  claim result == contradicted(judgments)

  dies = Dies.of(judgments)
  var found = List<Size>()
  for at, judgment in judgments {
    invariant found == range_list(0, at).filter(done => is_contradicted(judgments, judgments[done]))

    if judgment.verdict is :different and dies.share(judgment.side, judgment.a, judgment.b) {
      found.push(at)
    }
  }

  found
}
