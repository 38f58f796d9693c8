// A slow and plain model of a die study, written from the spec. It calls none of the service's
// code.
import ./judgments { Coin, Judgment, Side, Verdict }

// Reads judgments such as "A=B", "B!C" and, for the coins' backs, "A=C/back".
pub fn judged(text: Str) -> List<Judgment> {
  text.words().map(word => {
    (pair, side) = word.cut('/')
    is_same = pair.has('=')
    (a, b) = if is_same { pair.cut('=') } else { pair.cut('!') }
    Judgment {
      a,
      b: b else panic("a judgment needs two coins"),
      side: if side is none { :front } else { :back },
      verdict: if is_same { :same } else { :different },
    }
  })
}

// With so few coins, generated judgments often meet.
pub type Specimen = a | b | c | d | e | f | g
pub data Drawn { a: Specimen, b: Specimen, side: Side, verdict: Verdict }

pub fn judgments_of(drawn: [Drawn]) -> List<Judgment> {
  drawn
    .filter(it => it.a != it.b)
    .map(it => Judgment { a: it.a.name, b: it.b.name, side: it.side, verdict: it.verdict })
}

// The fewest "same" judgments on these sides that lead from one coin to the other.
pub fn distance(judgments: [Judgment], sides: [Side], from: Str, to: Str) -> Int? {
  var near: List<Text> = [from]
  for steps in 0..=judgments.size {
    if near.has(to) { return steps }
    known = copy near
    for it in judgments {
      if it.verdict is :different or not sides.has(it.side) { continue }
      if known.has(it.a) { near.push_unique(it.b) }
      if known.has(it.b) { near.push_unique(it.a) }
    }

    if near.size == known.size { break }
  }

  none
}

pub fn coins_in(judgments: [Judgment]) -> List<Coin> {
  var coins = List<Coin>()
  for it in judgments {
    coins.push_unique(it.a)
    coins.push_unique(it.b)
  }

  coins.sorted()
}

// Whether these lead, one after another, from the first coin of `denial` to its second.
pub fn is_chain_against(denial: Judgment, chain: [Judgment]) -> Bool {
  var coin = denial.a
  for it in chain {
    if it.verdict is :different or it.side != denial.side { return false }
    if it.a == coin { coin = it.b } else if it.b == coin { coin = it.a } else { return false }
  }

  coin == denial.b
}
