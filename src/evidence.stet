// Judgments that are gathered from several batches, along with where each came from.
import json { Json }
import ./contradictions
import ./judgments { Judgment, Side, Verdict }

data Source { batch: Text, index: Size }

pub type Evidence { pub readonly judgments: List<Judgment> = [], sources: List<Source> = [] }

pub fn Evidence.new() -> Evidence { Evidence {} }

// Adds a batch's judgments, apart from those whose indexes are in `left_out`.
pub fn Evidence.add(edit self, batch: Str, judged: [Judgment], left_out: [Size]) {
  skipped = Set.of(left_out)
  for index, judgment in judged {
    if skipped.has(index) { continue }
    @judgments.push(judgment)
    @sources.push(Source { batch, index })
  }
}

data Citation { batch: Text, index: Size, a: Text, b: Text, side: Side, verdict: Verdict }
data Contradiction { judgment: Citation, chain: List<Citation> }

// `next` is the `from` of the following page, if there is one.
pub data Report { total: Size, items: List<Contradiction>, next: Int? }
pub Report is Json

// Returns a page of contradictions, after skipping `from` of them.
pub fn Evidence.report(self, from: Size) -> Report {
  page = contradictions.page(@judgments, from)
  end = from + page.items.size
  Report {
    total: page.total,
    items: page.items.map(it => Contradiction {
      judgment: @cite(it.denial),
      chain: it.chain.map(at => @cite(at)),
    }),
    next: if end < page.total { end } else { none },
  }
}

fn Evidence.cite(self, at: Size) -> Citation {
  Source { batch, index } = @sources[at]
  Judgment { a, b, side, verdict } = @judgments[at]
  Citation { batch, index, a, b, side, verdict }
}
