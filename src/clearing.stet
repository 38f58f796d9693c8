// Works out how many contradictions each "same" judgment would clear, if it alone were gone.
//
// It clears any only if it's the one "same" judgment between two parts of its die. Then it's a link
// of the die's tree, and one part is the coins under that link. So it clears the "different"
// judgments that have just one coin there.
import ./dies { Dies }
import ./judgments { Judgment, Side }
import ./search { Links }
import ./spanning { Spanning }

// Returns a count for each judgment, which is 0 for a "different" one.
pub fn counts(judgments: [Judgment]) -> List<Int> {
  (dies, links) = (Dies.of(judgments), Links.of(judgments))
  fronts = counts_on(judgments, dies, links, :front)
  backs = counts_on(judgments, dies, links, :back)
  List.filled_by(judgments.size, at => fronts[at] + backs[at])
}

fn counts_on(judgments: [Judgment], dies: Dies, links: Links, side: Side) -> List<Int> {
  proved require links.are_of(judgments)

  trees = Spanning.of(judgments, links, side)
  sames = trees.crossings(judgments, it => it.links(side))
  denials = trees.crossings(judgments, it => {
    it.side == side and it.verdict is :different and dies.share(side, it.a, it.b)
  })

  var found = List.filled(judgments.size, 0)
  for at, it in judgments {
    if not it.links(side) or it.a == it.b { continue }
    top = max(trees.nodes[it.a], trees.nodes[it.b])
    if sames[top] == 1 { found[at] = denials[top] }
  }

  found
}
