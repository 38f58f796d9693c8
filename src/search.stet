// Finds a shortest chain of "same" judgments between two coins, by a breadth-first search.
import ./connection { across, connected, leads, ties, Walk }
import ./judgments { Coin, Judgment, Side }

// For each side of each coin, the positions of the judgments that link it to another.
pub type Links { positions: Map<(Side, Coin), List<Size>> }

pub spec fn Links.are_of(self, judgments: [Judgment]) -> Bool {
  (every key, listed in @positions {
    every at in listed { at < judgments.size and ties(judgments[at], key.0, key.1) }
  })
    and every at, judgment in judgments {
      if judgment.verdict is :same {
        @lists(judgment.side, judgment.a, at) and @lists(judgment.side, judgment.b, at)
      }
    }
}

spec fn Links.lists(self, side: Side, coin: Coin, at: Int) -> Bool {
  @positions.get((side, coin)) is some(listed) and any each in listed { each == at }
}

pub fn Links.of(judgments: [Judgment]) -> Links {
  claim result.are_of(judgments)

  var links = Links { positions: Map() }
  for at, judgment in judgments {
    invariant links.are_of(judgments[..at])

    if judgment.verdict is :same {
      links.add(judgment.side, judgment.a, at)
      links.add(judgment.side, judgment.b, at)
    }
  }

  links
}

fn Links.add(edit self, side: Side, coin: Coin, at: Size) {
  @positions.get_or_insert((side, coin), []).push(at)
}

// The coins that a "same" judgment on this side compares with `coin`.
pub fn Links.neighbors(self, judgments: [Judgment], side: Side, coin: Coin) -> List<Coin> {
  proved require @are_of(judgments)
  claim every other: Coin {
    result.has(other) == connection.are_tied(judgments, side, coin, other)
  }

  positions = @positions.get((side, coin)) else return []
  positions.map(at => judgments[at].other(coin))
}

// How far a coin is from where the search began, and the judgment that leads one step back there.
data Visit { distance: Size, via: Size }
type Visits = Map<Coin, Visit>

// Returns the judgments' positions in order, starting at `from`.
pub fn shortest_chain(
  judgments: [Judgment],
  links: Links,
  side: Side,
  from: Coin,
  to: Coin,
) -> List<Size>? {
  proved require links.are_of(judgments)
  claim if result is none { not connected(judgments, side, from, to) }
  claim if result is some(chain) { connection.is_shortest(judgments, side, chain, from, to) }

  // The search begins at `to`, so that following it back gives the chain in order.
  visits = spread(judgments, links, side, to, from)
  var left = (try visits.get(from)).distance, coin = from, chain = List<Size>()
  while left > 0 {
    invariant visits.has(coin) and visits[coin].distance == left
    invariant chain.size + left == visits[from].distance
    invariant leads(judgments, side, chain, from, coin)

    via = visits[coin].via
    chain.push(via)
    coin = judgments[via].other(coin)
    left -= 1
  }

  chain
}

// Visits the coins around `start`, nearest first, until it meets `goal` or has visited them all.
fn spread(judgments: [Judgment], links: Links, side: Side, start: Coin, goal: Coin) -> Visits {
  proved require links.are_of(judgments)
  claim leads_back(judgments, side, result, start)
  claim every walk: Walk {
    if leads(judgments, side, walk.steps, goal, start) {
      result.has(goal) and result[goal].distance <= walk.steps.size
    }
  }

  var visits = Visits(), frontier: List<Coin> = [start], distance: Size = 0
  visits[start] = Visit { distance: 0, via: 0 }
  while not frontier.is_empty() and not visits.has(goal) {
    invariant leads_back(judgments, side, visits, start)
    invariant is_frontier(visits, frontier, distance)
    invariant every coin, visit in visits {
      if visit.distance < distance { is_expanded(judgments, side, visits, coin) }
    }

    var next = List<Coin>()
    for done, coin in frontier {
      invariant leads_back(judgments, side, visits, start)
      invariant is_frontier(visits, next, distance + 1)
      invariant every near in frontier { visits.has(near) and visits[near].distance == distance }
      invariant every near, visit in visits {
        if visit.distance <= distance {
          is_expanded(judgments, side, visits, near)
            or (visit.distance == distance and frontier[done..].has(near))
        }
      }

      expand(judgments, links, side, coin, edit visits, edit next)
    }

    frontier = next
    distance += 1
  }

  prove every walk: Walk {
    if leads(judgments, side, walk.steps, goal, start) {
      visits.has(goal) and visits[goal].distance <= walk.steps.size
    }
  } by {
    if frontier.is_empty() or walk.steps.size <= distance {
      no_shortcut(judgments, side, visits, walk.steps, goal, start)
    }
  }

  visits
}

// Visits the neighbors of `coin`, and adds the new ones to `next`.
fn expand(
  judgments: [Judgment],
  links: Links,
  side: Side,
  coin: Coin,
  edit visits: Visits,
  edit next: List<Coin>,
) {
  proved require links.are_of(judgments), visits.has(coin)
  proved require is_frontier(visits, next, visits[coin].distance + 1)
  claim every near, visit in old visits { visits.get(near) == visit }
  claim every near, visit in visits {
    (old visits).has(near)
      or (visit.distance == visits[coin].distance + 1 and steps_back(judgments, side, visits, near))
  }

  claim is_frontier(visits, next, visits[coin].distance + 1)
  claim is_expanded(judgments, side, visits, coin)

  distance = visits[coin].distance + 1
  positions = links.positions.get((side, coin)) else return
  for done, via in positions {
    invariant every near, visit in old visits { visits.get(near) == visit }
    invariant every near, visit in visits {
      (old visits).has(near)
        or (visit.distance == distance and steps_back(judgments, side, visits, near))
    }

    invariant every at in positions[..done] { visits.has(across(judgments[at], coin)) }

    other = judgments[via].other(coin)
    if not visits.has(other) {
      visits[other] = Visit { distance, via }
      next.push(other)
    }
  }
}

// The judgment by which `coin` was reached ties it to a coin that's one step nearer.
spec fn steps_back(judgments: [Judgment], side: Side, visits: Visits, coin: Coin) -> Bool {
  visits.get(coin) is some(visit)
    and visit.via < judgments.size
    and ties(judgments[visit.via], side, coin)
    and visits.get(across(judgments[visit.via], coin)) is some(nearer)
    and nearer.distance + 1 == visit.distance
}

spec fn leads_back(judgments: [Judgment], side: Side, visits: Visits, start: Coin) -> Bool {
  visits.has(start)
    and visits[start].distance == 0
    and every coin, _ in visits { coin == start or steps_back(judgments, side, visits, coin) }
}

// Each neighbor of `coin` has been visited, and is at most one step farther.
spec fn is_expanded(judgments: [Judgment], side: Side, visits: Visits, coin: Coin) -> Bool {
  visits.has(coin) and every judgment in judgments {
    if ties(judgment, side, coin) {
      visits.get(across(judgment, coin)) is some(visit)
        and visit.distance <= visits[coin].distance + 1
    }
  }
}

// `frontier` has just the coins at `distance`, and no coin is farther.
spec fn is_frontier(visits: Visits, frontier: [Coin], distance: Int) -> Bool {
  (every coin in frontier { visits.has(coin) and visits[coin].distance == distance })
    and every coin, visit in visits { visit.distance < distance or frontier.has(coin) }
}

// A chain that ends at a visited coin can't start farther away than its length allows.
proof fn no_shortcut(
  judgments: [Judgment],
  side: Side,
  visits: Visits,
  steps: [Int],
  from: Coin,
  to: Coin,
) {
  require leads(judgments, side, steps, from, to), visits.has(to)
  require every coin, visit in visits {
    if visit.distance < visits[to].distance + steps.size {
      is_expanded(judgments, side, visits, coin)
    }
  }

  claim visits.has(from) and visits[from].distance <= visits[to].distance + steps.size

  if steps.last() is some(at) {
    no_shortcut(judgments, side, visits, steps[..steps.size - 1], from, across(judgments[at], to))
  }
}
