// A study's revision counts its decisions, so a curator can tell that a preview has gone stale.
import error
import ./state { State }

pub spec fn is_revision(saved: State, study: Text, revision: Int) -> Bool {
  saved.studies.row(study)?.revision == revision
}

// Whether the study exists, and is at the revision that a request has seen, if it gives one.
pub spec fn is_current(saved: State, study: Text, seen: Int?) -> Bool {
  saved.studies.row(study) is some(found) and (seen is none or seen == found.revision)
}

// Whether the study went on to `revision`, and no other study or uploaded judgment changed.
pub spec fn is_next_revision(before: State, after: State, study: Text, revision: Int) -> Bool {
  after.studies.differs_only_at(before.studies, study)
    and identical(after.judgments, before.judgments)
    and is_revision(before, study, revision - 1)
    and is_revision(after, study, revision)
}

// Returns the study's revision, or fails with 409 if the request expected another.
pub fn check_revision(saved: State, study: Str, expected: Int?) -> Int {
  revision = saved.study(study).revision
  if expected is some(seen) and seen != revision {
    fail error.conflict("The study is now at revision {revision}.", code: "study_changed")
  }

  revision
}

// Gives the study its next revision, and returns that.
pub fn revise(edit saved: State, id: Str) -> Int {
  var study = saved.study(id)
  study.revision += 1
  saved.studies.put(id, study)
  study.revision
}
