// Judgments that are gathered from several batches, along with where each came from.
import json { Json }
import ./clearing { cleared_by }
import ./connection { is_shortest, Walk }
import ./contradictions { contradicted }
import ./judgments { Judgment, Place, Side, Verdict }

const max_suspects = 20

pub type Evidence {
  pub readonly judgments: List<Judgment> = [],
  pub readonly places: List<Place> = [],
}
  claim @places.size == @judgments.size

pub fn Evidence.new() -> Evidence { Evidence {} }

// Whether this has that judgment, from that place.
pub spec fn Evidence.has(self, place: Place, judgment: Judgment) -> Bool {
  any at in 0..@places.size { @places[at] == place and @judgments.get(at) == judgment }
}

pub proof fn has_each_from_a_place(evidence: Evidence) {
  claim every judgment: Judgment {
    evidence.judgments.has(judgment) == any place: Place { evidence.has(place, judgment) }
  }
}

// Whether no judgment was gathered twice, which would show its contradiction twice.
pub spec fn Evidence.has_no_repeats(self) -> Bool { @places.all_distinct(place => place) }

// Adds a batch's judgments, apart from those whose indexes are in `left_out`.
pub fn Evidence.add(edit self, batch: Str, judged: [Judgment], left_out: [Size]) {
  claim every place: Place, judgment: Judgment {
    @has(place, judgment)
      == ((old self).has(place, judgment)
        or (place.batch == batch
          and judged.get(place.index) == judgment
          and not left_out.has(place.index)))
  }

  claim if (old self).has_no_repeats() and every place in old @places { place.batch != batch } {
    @has_no_repeats()
  }

  skipped = Set.of(left_out)
  for index, judgment in judged {
    // So far it has gained just the judgments before `index` that aren't left out.
    invariant every place: Place, done: Judgment {
      @has(place, done)
        == ((old self).has(place, done)
          or (place.batch == batch
            and place.index < index
            and judged.get(place.index) == done
            and not left_out.has(place.index)))
    }

    invariant if (old self).has_no_repeats()
        and every place in old @places { place.batch != batch } {
      @has_no_repeats() and every place in @places { place.batch != batch or place.index < index }
    }

    if skipped.has(index) { continue }
    @judgments.push(judgment)
    @places.push(Place { batch, index })
  }
}

pub fn Evidence.push(edit self, take place: Place, take judgment: Judgment) {
  claim @places == old @places + [old place]
  claim every at: Place, it: Judgment {
    @has(at, it) == ((old self).has(at, it) or (at == old place and it == old judgment))
  }

  @judgments.push(judgment)
  @places.push(place)
}

// The same judgments in the same order, apart from those whose places are gone.
pub fn Evidence.without(self, is_gone: fn(Place) -> Bool) -> Evidence {
  claim if @has_no_repeats() { result.has_no_repeats() }
  claim every place: Place, judgment: Judgment {
    result.has(place, judgment) == (@has(place, judgment) and not is_gone(place))
  }

  var kept = Evidence.new()
  for at, place in @places {
    invariant every from: Place, judgment: Judgment {
      kept.has(from, judgment) == (@has_in_first(at, from, judgment) and not is_gone(from))
    }

    invariant every from in kept.places { @places[..at].has(from) }

    if not is_gone(place) { kept.push(place, @judgments[at]) }
  }

  kept
}

// These judgments and the others. If each list is in the order of its places, so is the result.
pub fn Evidence.merged_with(self, others: Evidence) -> Evidence {
  claim if @is_apart_from(others) { result.has_no_repeats() }
  claim every place: Place, judgment: Judgment {
    result.has(place, judgment) == (@has(place, judgment) or others.has(place, judgment))
  }

  var merged = Evidence.new(), ours = 0, theirs = 0
  while ours < @places.size or theirs < others.places.size {
    invariant 0 <= ours <= @places.size and 0 <= theirs <= others.places.size
    invariant every place: Place, judgment: Judgment {
      merged.has(place, judgment)
        == (@has_in_first(ours, place, judgment) or others.has_in_first(theirs, place, judgment))
    }

    invariant every place in merged.places {
      @places[..ours].has(place) or others.places[..theirs].has(place)
    }

    if theirs == others.places.size
        or (ours < @places.size and @places[ours] < others.places[theirs]) {
      merged.push(@places[ours], @judgments[ours])
      ours += 1
    } else {
      merged.push(others.places[theirs], others.judgments[theirs])
      theirs += 1
    }
  }

  merged
}

spec fn Evidence.has_in_first(self, count: Int, place: Place, judgment: Judgment) -> Bool {
  any at in 0..count { @places.get(at) == place and @judgments.get(at) == judgment }
}

// Whether no place comes twice in the two lists together.
pub spec fn Evidence.is_apart_from(self, others: Evidence) -> Bool {
  @has_no_repeats()
    and others.has_no_repeats()
    and every place in others.places { not @places.has(place) }
}

data Citation { batch: Text, index: Int, a: Text, b: Text, side: Side, verdict: Verdict }
data Contradiction { judgment: Citation, chain: List<Citation> }

// A "same" judgment, and how many contradictions would go if it alone did.
data Suspect { judgment: Citation, clears: Int }

// `next` is the `from` of the following page, if there is one.
pub data Report { total: Size, items: List<Contradiction>, suspects: List<Suspect>, next: Int? }
pub Report is Json

// Whether `cited` quotes the judgment at this position, and says where it came from.
spec fn Evidence.quotes(self, at: Int, cited: Citation) -> Bool {
  @places.get(at) is some(place)
    and @judgments.get(at) is some(judgment)
    and cited.batch == place.batch
    and cited.index == place.index
    and cited.a == judgment.a
    and cited.b == judgment.b
    and cited.side == judgment.side
    and cited.verdict == judgment.verdict
}

// Whether `shown` quotes the judgment at `denial`, and then each step of a shortest chain between
// its coins.
spec fn Evidence.explains(self, denial: Int, shown: Contradiction) -> Bool {
  @quotes(denial, shown.judgment) and @judgments.get(denial) is some(denied) and any walk: Walk {
    is_shortest(@judgments, denied.side, walk.steps, denied.a, denied.b)
      and shown.chain.size == walk.steps.size
      and every step, link in shown.chain { @quotes(walk.steps[step], link) }
  }
}

spec fn Evidence.is_suspect(self, at: Int) -> Bool {
  @judgments.get(at)?.verdict == :same and cleared_by(@judgments, at) > 0
}

spec fn Evidence.outranks(self, at: Int, other: Int) -> Bool {
  lead = cleared_by(@judgments, at) - cleared_by(@judgments, other)
  @places.get(at) is some(first)
    and @places.get(other) is some(second)
    and if lead != 0 {
      lead > 0
    } else if first.batch != second.batch {
      first.batch < second.batch
    } else {
      first.index < second.index
    }
}

// Whether these are the positions of the 20 foremost suspects in order, or of all if there are
// fewer.
spec fn Evidence.are_foremost(self, positions: [Size]) -> Bool {
  positions.size <= 20
    and (every at in positions { @is_suspect(at) })
    and (every j in 0..positions.size, i in 0..j {
      positions[i] != positions[j] and not @outranks(positions[j], positions[i])
    })
    and every other: Size {
      if @is_suspect(other) and not positions.has(other) {
        positions.size == 20 and every at in positions { not @outranks(other, at) }
      }
    }
}

spec data Ranking { positions: List<Size> }

// Whether `listed` quotes each of those, with what it would clear.
spec fn Evidence.has_suspects(self, listed: [Suspect]) -> Bool {
  any it: Ranking {
    @are_foremost(it.positions)
      and listed.size == it.positions.size
      and every rank, at in it.positions {
        @quotes(at, listed[rank].judgment) and listed[rank].clears == cleared_by(@judgments, at)
      }
  }
}

// Whether this is the page of contradictions that follows the first `from` of them.
pub spec fn Evidence.is_reported_by(self, from: Int, report: Report) -> Bool {
  denials = contradicted(@judgments)
  end = from + report.items.size
  report.total == denials.size
    and @has_suspects(report.suspects)
    and report.items.is_empty() == (from >= denials.size)
    and (if end < denials.size {
      report.next is some(next) and next == end
    } else {
      report.next is none
    })
    and every at, shown in report.items {
      denials.get(from + at) is some(denial) and @explains(denial, shown)
    }
}

// Returns a page of contradictions, after skipping `from` of them.
pub fn Evidence.report(self, from: Size) -> Report {
  claim @is_reported_by(from, result)

  page = contradictions.page(@judgments, from)
  end = from + page.items.size
  spec nobody = Ranking { positions: [] }
  prove if page.total == 0 { @are_foremost(nobody.positions) and @has_suspects([]) }
  Report {
    total: page.total,
    items: page.items.map(it => @show(it)),
    suspects: if page.total > 0 { @suspects() } else { [] },
    next: if end < page.total { end } else { none },
  }
}

// A batch's id sorts after those of the batches that were uploaded before it.
fn Evidence.suspects(self) -> List<Suspect> {
  claim @has_suspects(result)

  clears = clearing.counts(@judgments)
  ranked = List
    .filled_by(clears.size, at => at)
    .filter(at => clears[at] > 0)
    .sorted_by(at => (-clears[at], @places[at].batch[..], @places[at].index))
  prove every at: Size { ranked.has(at) == @is_suspect(at) }
  prove every j in 0..ranked.size, i in 0..j { ranked[i] != ranked[j] }
  prove every j in 0..ranked.size, i in 0..j { not @outranks(ranked[j], ranked[i]) }
  foremost = ranked.first_items(max_suspects)
  spec ranking = Ranking { positions: foremost }
  prove @are_foremost(ranking.positions)
  foremost.map(at => Suspect { judgment: @cite(at), clears: clears[at] })
}

fn Evidence.show(self, found: contradictions.Contradiction) -> Contradiction {
  claim if contradictions.is_explained(@judgments, found) { @explains(found.denial, result) }

  spec walk = Walk { steps: found.chain }
  Contradiction { judgment: @cite(found.denial), chain: found.chain.map(at => @cite(at)) }
}

fn Evidence.cite(self, at: Size) -> Citation {
  claim @quotes(at, result)

  Place { batch, index } = @places[at]
  Judgment { a, b, side, verdict } = @judgments[at]
  Citation { batch, index, a, b, side, verdict }
}
