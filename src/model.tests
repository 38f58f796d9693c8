// A slow and plain model of a die study, written from the spec. It calls none of the service's
// code.
import json { Json }
import ./judgments { Coin, Judgment, Side, Verdict }
import ./production { Chain, Changes, Counts, Pairing }

// Reads judgments such as "A=B", "B!C" and, for the coins' backs, "A=C/back".
pub fn judged(text: Str) -> List<Judgment> {
  text.words().map(word => {
    (pair, side) = word.cut('/')
    is_same = pair.has('=')
    (a, b) = if is_same { pair.cut('=') } else { pair.cut('!') }
    Judgment {
      a,
      b: b else panic("a judgment needs two coins"),
      side: if side is none { :front } else { :back },
      verdict: if is_same { :same } else { :different },
    }
  })
}

// With so few coins, generated judgments often meet.
pub type Specimen = a | b | c | d | e | f | g
pub data Drawn { a: Specimen, b: Specimen, side: Side, verdict: Verdict }

pub fn judgments_of(drawn: [Drawn]) -> List<Judgment> {
  drawn
    .filter(it => it.a != it.b)
    .map(it => Judgment { a: it.a.name, b: it.b.name, side: it.side, verdict: it.verdict })
}

// The fewest "same" judgments on these sides that lead from one coin to the other.
pub fn distance(judgments: [Judgment], sides: [Side], from: Str, to: Str) -> Int? {
  var near: List<Text> = [from]
  for steps in 0..=judgments.size {
    if near.has(to) { return steps }
    known = copy near
    for it in judgments {
      if it.verdict is :different or not sides.has(it.side) { continue }
      if known.has(it.a) { near.push_unique(it.b) }
      if known.has(it.b) { near.push_unique(it.a) }
    }

    if near.size == known.size { break }
  }

  none
}

pub fn coins_in(judgments: [Judgment]) -> List<Coin> {
  var coins = List<Coin>()
  for it in judgments {
    coins.push_unique(it.a)
    coins.push_unique(it.b)
  }

  coins.sorted()
}

// Whether these lead, one after another, from the first coin of `denial` to its second.
pub fn is_chain_against(denial: Judgment, chain: [Judgment]) -> Bool {
  var coin = denial.a
  for it in chain {
    if it.verdict is :different or it.side != denial.side { return false }
    if it.a == coin { coin = it.b } else if it.b == coin { coin = it.a } else { return false }
  }

  coin == denial.b
}

// The first of the coins that "same" judgments on these sides connect with `coin`.
pub fn first_with(judgments: [Judgment], sides: [Side], coin: Str) -> Coin {
  coins_in(judgments).first_where(other => distance(judgments, sides, coin, other) is not none)
    else panic("no judgment names this coin")
}

pub data Die { name: Coin, coins: List<Coin> }
pub Die is Json

pub fn dies(judgments: [Judgment], side: Side) -> List<Die> {
  by_first = coins_in(judgments).group_by(coin => first_with(judgments, [side], coin))
  by_first.map((name, coins) => Die { name, coins })
}

pub fn chains(judgments: [Judgment]) -> List<Chain> {
  var found = List<Chain>()
  for first in coins_in(judgments) {
    var pairings = List<Pairing>(), fronts = List<Coin>(), backs = List<Coin>()
    for coin in coins_in(judgments) {
      if first_with(judgments, [:front, :back], coin) != first { continue }
      front = first_with(judgments, [:front], coin)
      back = first_with(judgments, [:back], coin)
      fronts.push_unique(front)
      backs.push_unique(back)
      match pairings.find_where(it => it.front == front and it.back == back) {
        some(at) => pairings[at].coins.push(coin)
        none => pairings.push(Pairing { front, back, coins: [coin] })
      }
    }

    if pairings.is_empty() { continue }
    found.push(Chain { front_dies: fronts.size, back_dies: backs.size, pairings })
  }

  found
}

fn unjudged(judgments: [Judgment], side: Side) -> Int {
  coins_in(judgments).count(coin => {
    not judgments.any(it => it.side == side and (it.a == coin or it.b == coin))
  })
}

pub fn counts(judgments: [Judgment]) -> Counts {
  coins = coins_in(judgments)
  dies =
    coins.map(coin => (first_with(judgments, [:front], coin), first_with(judgments, [:back], coin)))
  Counts {
    coins: coins.size,
    front_dies: Set.of(dies.map(it => it.0)).size,
    back_dies: Set.of(dies.map(it => it.1)).size,
    pairings: Set.of(dies).size,
    chains: chains(judgments).size,
    unjudged_fronts: unjudged(judgments, :front),
    unjudged_backs: unjudged(judgments, :back),
  }
}

pub fn changes(before: [Judgment], after: [Judgment]) -> Changes {
  (was, now) = (chains(before), chains(after))
  Changes {
    before: counts(before),
    after: counts(after),
    removed_chains: was.filter(chain => not now.has(chain)),
    added_chains: now.filter(chain => not was.has(chain)),
    removed_coins: coins_in(before).filter(coin => not coins_in(after).has(coin)),
    added_coins: coins_in(after).filter(coin => not coins_in(before).has(coin)),
  }
}

pub fn contradiction_count(judgments: [Judgment]) -> Int {
  judgments.count(
    it => it.verdict is :different and distance(judgments, [it.side], it.a, it.b) is not none
  )
}

// How many fewer contradictions there are without this judgment, if it's a "same" one.
pub fn clears(judgments: [Judgment], at: Int) -> Int {
  if judgments[at].verdict is :different { return 0 }
  contradiction_count(judgments) - contradiction_count(judgments[..at] + judgments[at + 1..])
}

// A judgment with the place where it was uploaded, and a contradiction, as a client reads them.
pub data Cited { batch: Text, index: Int, a: Coin, b: Coin, side: Side, verdict: Verdict }
pub data Shown { judgment: Cited, chain: List<Cited> }
pub Shown is Json

pub fn Cited.judgment(self) -> Judgment {
  Judgment { a: @a, b: @b, side: @side, verdict: @verdict }
}

// Expects each contradiction among `cited` to be shown once, with a shortest chain made of them.
pub fn check_shown(shown: [Shown], cited: [Cited]) {
  judgments = cited.map(it => it.judgment())
  expect shown.size == contradiction_count(judgments)
  for denial in cited {
    if denial.verdict is :same { continue }
    shortest = distance(judgments, [denial.side], denial.a, denial.b) else continue
    chains = shown.filter(it => it.judgment == denial).map(it => it.chain)
    expect chains.map(chain => chain.size) == [shortest]
    expect chains[0].all(link => cited.has(link))
    expect is_chain_against(denial.judgment(), chains[0].map(link => link.judgment()))
  }
}

pub data Suspect { judgment: Cited, clears: Int }
pub Suspect is Json

// `cited` is in the order of its uploads, which the sort keeps where there's a tie.
pub fn suspects(cited: [Cited]) -> List<Suspect> {
  judgments = cited.map(it => it.judgment())
  all = List.filled_by(cited.size, at => Suspect {
    judgment: cited[at],
    clears: clears(judgments, at),
  })

  all.filter(it => it.clears > 0).sorted_by(it => -it.clears).first_items(20)
}
