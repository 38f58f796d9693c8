// Works out how many contradictions each "same" judgment would clear, if it alone were gone.
//
// It clears any only if it's the one "same" judgment between two parts of its die. Then it's a link
// of the die's tree, and one part is the coins under that link. So it clears the "different"
// judgments that have just one coin there.
part proofs/clearing

import ./connection { across, are_tied, connected, ties, Walk }
import ./contradictions { contradicted, is_contradicted }
import ./dies { Dies }
import ./forest
import ./judgments { Coin, Judgment, Side }
import ./search { Links }
import ./spanning { Spanning }

spec fn without(judgments: [Judgment], at: Int) -> [Judgment] {
  if 0 <= at < judgments.size { judgments[..at] + judgments[at + 1..] } else { judgments }
}

// How far the number of contradictions would fall if the judgment at this position were gone.
pub spec fn cleared_by(judgments: [Judgment], at: Int) -> Int {
  contradicted(judgments).size - contradicted(without(judgments, at)).size
}

pub fn counts(judgments: [Judgment]) -> List<Int> {
  claim result.size == judgments.size
  claim every at, it in judgments {
    result[at] == if it.verdict is :same { cleared_by(judgments, at) } else { 0 }
  }

  (dies, links) = (Dies.of(judgments), Links.of(judgments))
  fronts = counts_on(judgments, dies, links, :front)
  backs = counts_on(judgments, dies, links, :back)
  List.filled_by(judgments.size, at => fronts[at] + backs[at])
}

fn counts_on(judgments: [Judgment], dies: Dies, links: Links, side: Side) -> List<Int> {
  proved require links.are_of(judgments)
  proved require every a: Coin, b: Coin {
    dies.share(side, a, b) == connected(judgments, side, a, b)
  }

  claim result.size == judgments.size
  claim every at, it in judgments {
    result[at] == if it.links(side) { cleared_by(judgments, at) } else { 0 }
  }

  trees = Spanning.of(judgments, links, side)
  sames = trees.crossings(judgments, it => it.links(side))
  denials = trees.crossings(judgments, it => {
    it.side == side and it.verdict is :different and dies.share(side, it.a, it.b)
  })

  prove every top, count in sames { count == judgments.count(it => leaves(trees, side, top, it)) }
  prove every top, count in denials {
    count == judgments.count(it => is_denied_across(judgments, side, trees, top, it))
  }

  var found = List.filled(judgments.size, 0)
  for at, it in judgments {
    invariant every done, count in found {
      count
        == if done < at and judgments[done].links(side) { cleared_by(judgments, done) } else { 0 }
    }

    if not it.links(side) { continue }
    top = max(trees.nodes[it.a], trees.nodes[it.b])
    proof cleared_by_bridge(judgments, side, trees, at, top)
    if it.a != it.b and sames[top] == 1 { found[at] = denials[top] }
  }

  found
}
