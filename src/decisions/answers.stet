// What a decision would do to a study's accepted judgments. Accepting and restoring add some, so
// they may bring contradictions. Withdrawing and retracting only remove some, so they can't.
import json { Json }
import ../connection { connected }
import ../contradictions { contradicted }
import ../evidence { Evidence, Report }
import ../judgments { Coin, Judgment, Place, Side }
import ../production { Changes }
import ../state { State }

// It has either `changes` or `contradictions`.
pub data Answer { revision: Int, changes: Changes? = none, contradictions: Report? = none }
pub Answer is Json

pub spec data Gathered { before: Evidence, after: Evidence }

// Whether the answer has a page of the contradictions that there would be afterward, or if there
// are none, what would change.
pub spec fn Answer.compares(self, it: Gathered, from: Int) -> Bool {
  match (@changes, @contradictions) {
    (some(changes), none) => contradicted(it.after.judgments).size == 0
      and changes.are_between(it.before.judgments, it.after.judgments)
    (none, some(report)) => report.total > 0 and it.after.is_reported_by(from, report)
    else => false
  }
}

// Whether it compares the judgments that the study accepts with those that it would.
pub spec fn Answer.foresees_adding(
  self,
  saved: State,
  study: Text,
  from: Int,
  would_accept: fn(Place, Judgment) -> Bool,
) -> Bool {
  any it: Gathered {
    saved.accepts_exactly(study, it.before.judgments)
      and it.after.has_no_repeats()
      and (every place: Place, judgment: Judgment {
        it.after.has(place, judgment) == would_accept(place, judgment)
      })
      and @compares(it, from)
  }
}

// `from` is the number of contradictions to skip.
pub fn for_adding(revision: Int, before: Evidence, after: Evidence, from: Size) -> Answer {
  claim result.revision == revision and result.compares(Gathered { before, after }, from)

  report = after.report(from)
  if report.total > 0 { return Answer { revision, contradictions: report } }
  Answer { revision, changes: production.changes(before.judgments, after.judgments) }
}

// So once an answer with no contradictions has been carried out, the study has none.
pub proof fn apart_unless_contradicted(saved: State, study: Text) {
  claim every it: Gathered {
    if every place: Place, judgment: Judgment {
      it.after.has(place, judgment) == saved.is_accepted_at(study, place, judgment)
    } {
      if contradicted(it.after.judgments).size == 0 { saved.keeps_apart(study) }
    }
  } by {
    evidence.has_each_from_a_place(it.after)
    state.settled_by(saved, study, it.after.judgments)
  }
}

// Whether the list has just the study's accepted judgments, less those that are removed.
pub spec fn would_remain(
  saved: State,
  study: Text,
  listed: [Judgment],
  is_removed: fn(Place) -> Bool,
) -> Bool {
  every judgment: Judgment {
    listed.has(judgment) == any place: Place {
      saved.is_accepted_at(study, place, judgment) and not is_removed(place)
    }
  }
}

// Whether it has the changes from the study's accepted judgments to those that would remain.
pub spec fn Answer.foresees_removing(
  self,
  saved: State,
  study: Text,
  is_removed: fn(Place) -> Bool,
) -> Bool {
  @contradictions is none and @changes is some(changes) and any it: Gathered {
    saved.accepts_exactly(study, it.before.judgments)
      and would_remain(saved, study, it.after.judgments, is_removed)
      and changes.are_between(it.before.judgments, it.after.judgments)
  }
}

pub fn for_removing(
  revision: Int,
  saved: State,
  study: Str,
  is_removed: fn(Place) -> Bool,
) -> Answer {
  claim result.revision == revision and result.foresees_removing(saved, study, is_removed)

  before = saved.accepted(study)
  after = before.without(is_removed)
  spec compared = Gathered { before, after }
  proof evidence.has_each_from_a_place(after)
  prove would_remain(saved, study, compared.after.judgments, is_removed)
  Answer { revision, changes: production.changes(before.judgments, after.judgments) }
}

// Whether the change took away just these of the study's accepted judgments, and none of another's.
pub spec fn removes_just(
  before: State,
  after: State,
  study: Text,
  is_removed: fn(Place) -> Bool,
) -> Bool {
  every of_study: Text, place: Place, judgment: Judgment {
    after.is_accepted_at(of_study, place, judgment)
      == (before.is_accepted_at(of_study, place, judgment)
        and not (of_study == study and is_removed(place)))
  }
}

// Whether the study's dies are now worked out from just the judgments that remain. Those were all
// accepted before, so they join no coins that were apart.
pub spec fn only_splits(
  before: State,
  after: State,
  study: Text,
  is_removed: fn(Place) -> Bool,
) -> Bool {
  every was: Evidence, now: Evidence, side: Side, a: Coin, b: Coin {
    if before.accepts_exactly(study, was.judgments)
        and after.accepts_exactly(study, now.judgments) {
      would_remain(before, study, now.judgments, is_removed)
        and (every judgment in now.judgments { was.judgments.has(judgment) })
        and if connected(now.judgments, side, a, b) { connected(was.judgments, side, a, b) }
    }
  }
}

pub proof fn removing_only_splits(
  before: State,
  after: State,
  study: Text,
  is_removed: fn(Place) -> Bool,
) {
  require removes_just(before, after, study, is_removed)
  claim only_splits(before, after, study, is_removed)

  prove every was: Evidence, now: Evidence, side: Side, a: Coin, b: Coin {
    if before.accepts_exactly(study, was.judgments)
        and after.accepts_exactly(study, now.judgments)
        and connected(now.judgments, side, a, b) {
      connected(was.judgments, side, a, b)
    }
  } by {
    connection.kept_among_more(now.judgments, was.judgments, side, a, b)
  }
}
