// Finds the judgments that call two coins different, though others put them in one die group.
import ./dies { Dies }
import ./judgments { Judgment }
import ./search { Links }

// Positions in a list of judgments: a "different" one, and the "same" ones that lead from its coin
// `a` to its coin `b`.
pub data Contradiction { denial: Size, chain: List<Size> }

// `total` counts the contradictions on all of the pages.
pub data Page { total: Size, items: List<Contradiction> }

// A page ends at `max_items` contradictions, or once their chains have `max_links` judgments.
pub data PageLimits { max_items: Size = 50, max_links: Size = 10_000 }
  where max_items > 0, max_links > 0

pub fn is_consistent(judgments: [Judgment]) -> Bool { denials(judgments).is_empty() }

// Returns the contradictions that follow the first `skipped`, in the order of their denials.
pub fn page(judgments: [Judgment], skipped: Size, limits: PageLimits = PageLimits {}) -> Page {
  all = denials(judgments)
  if skipped >= all.size { return Page { total: all.size, items: [] } }

  links = Links.of(judgments)
  var items = List<Contradiction>(), link_count = 0
  for denial in all[skipped..] {
    if items.size >= limits.max_items or link_count >= limits.max_links { break }
    judgment = judgments[denial]
    chain = search.shortest_chain(judgments, links, judgment.side, judgment.a, judgment.b)
      else panic("coins that share a die are linked by a chain")
    link_count += chain.size
    items.push(Contradiction { denial, chain })
  }

  Page { total: all.size, items }
}

// The positions of the judgments that the others contradict.
fn denials(judgments: [Judgment]) -> List<Size> {
  dies = Dies.of(judgments)
  var found = List<Size>()
  for at, judgment in judgments {
    if judgment.verdict is :different and dies.share(judgment.side, judgment.a, judgment.b) {
      found.push(at)
    }
  }

  found
}
