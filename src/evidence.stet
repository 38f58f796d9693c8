// Judgments that are gathered from several batches, along with where each came from.
import json { Json }
import ./clearing { cleared_by }
import ./connection { is_shortest, Walk }
import ./contradictions { contradicted }
import ./judgments { Judgment, Side, Verdict }

const max_suspects = 20

pub data Source { batch: Text, index: Size }

pub type Evidence {
  pub readonly judgments: List<Judgment> = [],
  pub readonly sources: List<Source> = [],
}
  claim @sources.size == @judgments.size

pub fn Evidence.new() -> Evidence { Evidence {} }

// Whether this has that judgment, from that source.
pub spec fn Evidence.has(self, source: Source, judgment: Judgment) -> Bool {
  any at in 0..@sources.size { @sources[at] == source and @judgments.get(at) == judgment }
}

pub proof fn has_each_from_a_source(evidence: Evidence) {
  claim every judgment: Judgment {
    evidence.judgments.has(judgment) == any source: Source { evidence.has(source, judgment) }
  } by {
    if evidence.judgments.find(judgment) is some(at) {
      prove evidence.has(evidence.sources[at], judgment)
    }
  }
}

// Whether no judgment was gathered twice, which would show its contradiction twice.
pub spec fn Evidence.has_no_repeats(self) -> Bool { @sources.all_distinct(source => source) }

// Adds a batch's judgments, apart from those whose indexes are in `left_out`.
pub fn Evidence.add(edit self, batch: Str, judged: [Judgment], left_out: [Size]) {
  claim every source: Source, judgment: Judgment {
    @has(source, judgment)
      == ((old self).has(source, judgment)
        or (source.batch == batch
          and judged.get(source.index) == judgment
          and not left_out.has(source.index)))
  }

  claim if (old self).has_no_repeats() and every source in old @sources { source.batch != batch } {
    @has_no_repeats()
  }

  skipped = Set.of(left_out)
  for index, judgment in judged {
    invariant every source: Source, done: Judgment {
      @has(source, done)
        == ((old self).has(source, done)
          or (source.batch == batch
            and source.index < index
            and judged.get(source.index) == done
            and not left_out.has(source.index)))
    }

    invariant if (old self).has_no_repeats()
        and every source in old @sources { source.batch != batch } {
      @has_no_repeats()
        and every source in @sources { source.batch != batch or source.index < index }
    }

    if skipped.has(index) { continue }
    @judgments.push(judgment)
    @sources.push(Source { batch, index })
  }
}

// The same judgments in the same order, apart from those that came from `gone`.
pub fn Evidence.without(self, gone: [Source]) -> Evidence {
  claim if @has_no_repeats() { result.has_no_repeats() }
  claim every source: Source, judgment: Judgment {
    result.has(source, judgment) == (@has(source, judgment) and not gone.has(source))
  }

  skipped = Set.of(gone)
  var kept = Evidence.new()
  for at, source in @sources {
    invariant every from: Source, judgment: Judgment {
      kept.has(from, judgment)
        == (not gone.has(from)
          and any done in 0..at { @sources[done] == from and @judgments[done] == judgment })
    }

    invariant every from in kept.sources { @sources[..at].has(from) }

    if skipped.has(source) { continue }
    kept.judgments.push(@judgments[at])
    kept.sources.push(source)
  }

  kept
}

data Citation { batch: Text, index: Size, a: Text, b: Text, side: Side, verdict: Verdict }
data Contradiction { judgment: Citation, chain: List<Citation> }

// A "same" judgment, and how many contradictions would go if it alone did.
data Suspect { judgment: Citation, clears: Int }

// `next` is the `from` of the following page, if there is one.
pub data Report { total: Size, items: List<Contradiction>, suspects: List<Suspect>, next: Int? }
pub Report is Json

// Whether `cited` quotes the judgment at this position, and says where it came from.
spec fn Evidence.quotes(self, at: Int, cited: Citation) -> Bool {
  @sources.get(at) is some(source)
    and @judgments.get(at) is some(judgment)
    and cited.batch == source.batch
    and cited.index == source.index
    and cited.a == judgment.a
    and cited.b == judgment.b
    and cited.side == judgment.side
    and cited.verdict == judgment.verdict
}

// Whether `shown` quotes the judgment at `denial`, and then each step of a shortest chain between
// its coins.
spec fn Evidence.explains(self, denial: Int, shown: Contradiction) -> Bool {
  @quotes(denial, shown.judgment) and @judgments.get(denial) is some(denied) and any walk: Walk {
    is_shortest(@judgments, denied.side, walk.steps, denied.a, denied.b)
      and shown.chain.size == walk.steps.size
      and every step, link in shown.chain { @quotes(walk.steps[step], link) }
  }
}

spec fn Evidence.is_suspect(self, at: Int) -> Bool {
  @judgments.get(at)?.verdict == :same and cleared_by(@judgments, at) > 0
}

spec fn Evidence.outranks(self, at: Int, other: Int) -> Bool {
  lead = cleared_by(@judgments, at) - cleared_by(@judgments, other)
  @sources.get(at) is some(first)
    and @sources.get(other) is some(second)
    and if lead != 0 {
      lead > 0
    } else if first.batch != second.batch {
      first.batch < second.batch
    } else {
      first.index < second.index
    }
}

// Whether these are the positions of the 20 foremost suspects in order, or of all if there are
// fewer.
spec fn Evidence.are_foremost(self, positions: [Size]) -> Bool {
  positions.size <= 20
    and (every at in positions { @is_suspect(at) })
    and (every j in 0..positions.size, i in 0..j {
      positions[i] != positions[j] and not @outranks(positions[j], positions[i])
    })
    and every other: Size {
      if @is_suspect(other) and not positions.has(other) {
        positions.size == 20 and every at in positions { not @outranks(other, at) }
      }
    }
}

spec data Ranking { positions: List<Size> }

// Whether `listed` quotes each of those, with what it would clear.
spec fn Evidence.has_suspects(self, listed: [Suspect]) -> Bool {
  any it: Ranking {
    @are_foremost(it.positions)
      and listed.size == it.positions.size
      and every place, at in it.positions {
        @quotes(at, listed[place].judgment) and listed[place].clears == cleared_by(@judgments, at)
      }
  }
}

// Whether this is the page of contradictions that follows the first `from` of them.
pub spec fn Evidence.is_reported_by(self, from: Int, report: Report) -> Bool {
  denials = contradicted(@judgments)
  end = from + report.items.size
  report.total == denials.size
    and @has_suspects(report.suspects)
    and report.items.is_empty() == (from >= denials.size)
    and (if end < denials.size {
      report.next is some(next) and next == end
    } else {
      report.next is none
    })
    and every at, shown in report.items {
      denials.get(from + at) is some(denial) and @explains(denial, shown)
    }
}

// Returns a page of contradictions, after skipping `from` of them.
pub fn Evidence.report(self, from: Size) -> Report {
  claim @is_reported_by(from, result)

  page = contradictions.page(@judgments, from)
  end = from + page.items.size
  spec nobody = Ranking { positions: [] }
  prove if page.total == 0 { @are_foremost(nobody.positions) and @has_suspects([]) }
  Report {
    total: page.total,
    items: page.items.map(it => @show(it)),
    suspects: if page.total > 0 { @suspects() } else { [] },
    next: if end < page.total { end } else { none },
  }
}

// A batch's id sorts after those of the batches that were uploaded before it.
fn Evidence.suspects(self) -> List<Suspect> {
  claim @has_suspects(result)

  clears = clearing.counts(@judgments)
  ranked = List
    .filled_by(clears.size, at => at)
    .filter(at => clears[at] > 0)
    .sorted_by(at => (-clears[at], @sources[at].batch[..], @sources[at].index))
  prove every at: Size { ranked.has(at) == @is_suspect(at) }
  prove every j in 0..ranked.size, i in 0..j { ranked[i] != ranked[j] }
  prove every j in 0..ranked.size, i in 0..j { not @outranks(ranked[j], ranked[i]) }
  foremost = ranked.first_items(max_suspects)
  spec ranking = Ranking { positions: foremost }
  prove @are_foremost(ranking.positions)
  foremost.map(at => Suspect { judgment: @cite(at), clears: clears[at] })
}

fn Evidence.show(self, found: contradictions.Contradiction) -> Contradiction {
  claim if contradictions.is_explained(@judgments, found) { @explains(found.denial, result) }

  spec walk = Walk { steps: found.chain }
  Contradiction { judgment: @cite(found.denial), chain: found.chain.map(at => @cite(at)) }
}

fn Evidence.cite(self, at: Size) -> Citation {
  claim @quotes(at, result)

  Source { batch, index } = @sources[at]
  Judgment { a, b, side, verdict } = @judgments[at]
  Citation { batch, index, a, b, side, verdict }
}
