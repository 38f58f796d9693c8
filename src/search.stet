// Finds a shortest chain of "same" judgments between two coins, by a breadth-first search.
import ./judgments { Coin, Judgment, Side }

// For each side of each coin, the positions of the judgments that link it to another.
pub type Links { positions: Map<(Side, Coin), List<Size>> }

pub fn Links.of(judgments: [Judgment]) -> Links {
  var positions = Map<(Side, Coin), List<Size>>()
  for at, judgment in judgments {
    if judgment.verdict is :same {
      positions.get_or_insert((judgment.side, judgment.a), []).push(at)
      positions.get_or_insert((judgment.side, judgment.b), []).push(at)
    }
  }

  Links { positions }
}

// How far a coin is from where the search began, and the judgment that leads one step back there.
data Visit { distance: Size, via: Size }

// Returns the judgments' positions in order, starting at `from`. `links` is `Links.of(judgments)`.
pub fn shortest_chain(
  judgments: [Judgment],
  links: Links,
  side: Side,
  from: Coin,
  to: Coin,
) -> List<Size>? {
  // The search begins at `to`, so that following it back gives the chain in order.
  visits = spread(judgments, links, side, to, from)
  var left = (try visits.get(from)).distance, coin = from, chain = List<Size>()
  while left > 0 {
    via = visits[coin].via
    chain.push(via)
    coin = judgments[via].other(coin)
    left -= 1
  }

  chain
}

// Visits the coins around `start`, nearest first, until it meets `goal` or has visited them all.
fn spread(
  judgments: [Judgment],
  links: Links,
  side: Side,
  start: Coin,
  goal: Coin,
) -> Map<Coin, Visit> {
  var visits = Map<Coin, Visit>(), frontier: List<Coin> = [start], distance = 0
  visits[start] = Visit { distance: 0, via: 0 }
  while not frontier.is_empty() and not visits.has(goal) {
    distance += 1
    var next = List<Coin>()
    for coin in frontier {
      positions = links.positions.get((side, coin)) else continue
      for via in positions {
        other = judgments[via].other(coin)
        if not visits.has(other) {
          visits[other] = Visit { distance, via }
          next.push(other)
        }
      }
    }

    frontier = next
  }

  visits
}
