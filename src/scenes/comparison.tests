// Takes generated steps on the server, and compares its replies with those of model.tests.
import json
import server/scenarios { Reply, TestClient, kill, start }
import ../judgments { Coin, Judgment, Side, Verdict }
import ../model { Cited, Drawn, Shown }
import ../state { Status }
import ./cabinet { id_of, restoring, retract, retracting, try_upload, upload, with_study }

// A decision is on the batch from this many uploads ago, or else on the oldest.
type Age = Int where 0 <= it <= 2
type Index = Int where 0 <= it <= 5
type SmallBatch = List<Drawn> where 1 <= it.size <= 6

// Positions among the judgments of the batches that are accepted, whether left out, retracted or
// not. For `restore`, they're among those that are retracted, even in a withdrawn batch.
type Picks = List<Index> where 1 <= it.size <= 2

type Step =
  | upload(SmallBatch)
  | accept(Age)
  | accept_without(Age, Index)
  | accept_retracting(Age, Picks)
  | retract(Picks)
  | restore(Picks)
  | restore_any(Picks)
  | withdraw(Age)
  | crash

type Steps = List<Step> where it.size <= 14

pub data ModelBatch {
  path: Text,
  judgments: List<Judgment>,
  status: Status = :pending,
  left_out: List<Int> = [],
  retracted: List<Int> = [],
  restored: List<Int> = [],  // An index is here once for each time that it was restored.
}

fn cited_in(batches: [ModelBatch], statuses: [Status]) -> List<Cited> {
  var cited = List<Cited>()
  for batch in batches {
    for index, it in batch.judgments {
      if not statuses.has(batch.status) or batch.left_out.has(index) { continue }
      if batch.retracted.has(index) { continue }
      Judgment { a, b, side, verdict } = it
      cited.push(Cited { batch: id_of(batch.path), index, a, b, side, verdict })
    }
  }

  cited
}

fn in_model(batches: [ModelBatch], statuses: [Status]) -> List<Judgment> {
  cited_in(batches, statuses).map(it => it.judgment())
}

// Checks a first page of contradictions, and those that follow it, against the model.
fn check_contradictions(first: Reply, cited: [Cited], read_from: fn(Int) -> Reply) {
  total = first.int_at("contradictions.total")
  expect total == model.contradiction_count(cited.map(it => it.judgment()))
  suspects = json.encode(model.suspects(cited))
  expect first.json_at("contradictions.suspects") == suspects
  var shown = json.decode<List<Shown>>(first.json_at("contradictions.items"))
  while shown.size < total {
    page = read_from(shown.size)
    expect page.json_at("contradictions.suspects") == suspects
    more = json.decode<List<Shown>>(page.json_at("contradictions.items"))
    expect not more.is_empty()
    shown.append(more)
  }

  model.check_shown(shown, cited)
}

fn picked(batches: [ModelBatch], picks: Picks) -> List<(Text, Int)> {
  all = batches.filter(it => it.status is :accepted).flat_map(batch => {
    List.filled_by(batch.judgments.size, index => (batch.path, Int(index)))
  })

  if all.is_empty() { [] } else { picks.map(pick => all[all.size - 1 - pick % all.size]) }
}

// Returns none if one of the judgments was left out, or is already retracted.
fn with_retracted(batches: [ModelBatch], named: [(Text, Int)]) -> List<ModelBatch>? {
  var then = copy batches
  for edit batch in then {
    indexes = Set.of(named.filter(it => it.0 == batch.path).map(it => it.1)).keys()
    if indexes.any(it => batch.left_out.has(it) or batch.retracted.has(it)) { return none }
    batch.retracted = (batch.retracted + indexes).sorted()
  }

  then
}

fn picked_retracted(batches: [ModelBatch], picks: Picks) -> List<(Text, Int)> {
  all = batches.flat_map(batch => batch.retracted.map(index => (batch.path, index)))
  if all.is_empty() { [] } else { picks.map(pick => all[pick % all.size]) }
}

// Returns none if one of the judgments isn't retracted, or its batch is withdrawn.
fn with_restored(batches: [ModelBatch], named: [(Text, Int)]) -> List<ModelBatch>? {
  var then = copy batches
  for edit batch in then {
    indexes = Set.of(named.filter(it => it.0 == batch.path).map(it => it.1)).keys()
    if indexes.any(it => batch.status is :withdrawn or not batch.retracted.has(it)) { return none }
    batch.retracted.retain(it => not indexes.has(it))
    batch.restored.append(indexes)
  }

  then
}

// Previews and makes a decision that should leave the batches as `decided`, or isn't allowed if
// that's none, and checks both replies. Returns false if it was refused.
fn decide(
  clara: TestClient,
  edit batches: List<ModelBatch>,
  path: Str,
  body: Str,
  decided: List<ModelBatch>?,
) -> Bool {
  replies = [clara.post("{path}/preview", body), clara.post(path, body)]
  then = decided else {
    expect replies.all(reply => reply.status() == 409)
    return false
  }

  (before, after) = (in_model(batches, [:accepted]), in_model(then, [:accepted]))
  count = model.contradiction_count(after)
  expect replies.map(reply => reply.status()) == [200, if count > 0 { 409 } else { 200 }]
  for reply in replies {
    if count > 0 {
      cited = cited_in(then, [:accepted])
      check_contradictions(reply, cited, from => clara.post("{path}/preview?from={from}", body))
    } else {
      expect reply.json_at("changes") == json.encode(model.changes(before, after))
    }
  }

  if count == 0 { batches = then }
  count == 0
}

data Uploaded is json.Json {
  a: Coin,
  b: Coin,
  side: Side,
  verdict: Verdict,
  earlier_retractions: List<json.RawJson> = [],
}

fn agrees_with_model(clara: TestClient, study: Str, steps: [Step]) {
  var batches = List<ModelBatch>(), decisions = 0
  for step in steps {
    match step {
      :upload(drawn) => {
        judgments = model.judgments_of(drawn)
        if judgments.is_empty() { continue }
        path = "{study}/batches/{try_upload(clara, study, judgments).text_at("id")}"
        batches.push(ModelBatch { path, judgments })
      }
      :accept(age) | :accept_without(age, _) | :accept_retracting(age, _) | :withdraw(age) => {
        if batches.is_empty() { continue }
        at = max(batches.size - 1 - age, 0)
        var decided = copy batches[at], body = "\{}"
        decided.status = if step is :withdraw(_) { :withdrawn } else { :accepted }
        if step is :accept_without(_, index) {
          decided.left_out = [index % decided.judgments.size]
          body = json.object().put("leave_out", decided.left_out).finish()
        }

        var named = List<(Text, Int)>(), then = copy batches
        if step is :accept_retracting(_, picks) {
          named = picked(batches, picks)
          body = retracting(named).finish()
        }

        then[at] = decided
        path = "{decided.path}/{if step is :withdraw(_) { "withdraw" } else { "accept" }}"
        is_late = batches[at].status is :withdrawn or batches[at].status == decided.status
        expected = if is_late { none } else { with_retracted(then, named) }
        if decide(clara, edit batches, path, body, expected) { decisions += 1 }
      }
      :retract(picks) => {
        named = picked(batches, picks)
        if named.is_empty() { continue }
        (body, expected) = (retracting(named).finish(), with_retracted(batches, named))
        if decide(clara, edit batches, "{study}/retract", body, expected) { decisions += 1 }
      }
      :restore(picks) | :restore_any(picks) => {
        named = if step is :restore(_) {
          picked_retracted(batches, picks)
        } else {
          picked(batches, picks)
        }

        if named.is_empty() { continue }
        (body, expected) = (restoring(named).finish(), with_restored(batches, named))
        if decide(clara, edit batches, "{study}/restore", body, expected) { decisions += 1 }
      }
      :crash => {
        kill()
        start([])
      }
    }

    check_study(clara, study, batches, decisions)
  }

  // Whatever was decided, each batch still reads as it was uploaded.
  for batch in batches {
    shown = json.decode<List<Uploaded>>(clara.get(batch.path).json_at("judgments"))
    expect shown.map(it => Judgment { a: it.a, b: it.b, side: it.side, verdict: it.verdict })
      == batch.judgments
    for index, it in shown {
      expect it.earlier_retractions.size == batch.restored.count(restored => restored == index)
    }
  }
}

// Checks all that can be read about a study.
pub fn check_study(clara: TestClient, study: Str, batches: [ModelBatch], decisions: Int) {
  [summary, fronts, backs, chains, disputes] = [
    "", "/dies/front", "/dies/back", "/chains", "/contradictions",
  ].map(part => {
    reply = clara.get("{study}{part}")
    expect reply.int_at("revision") == decisions
    reply
  }) else panic("there's a reply for each part")

  accepted = in_model(batches, [:accepted])
  expect summary.json_at("counts") == json.encode(model.counts(accepted))
  expect fronts.json_at("dies") == json.encode(model.dies(accepted, :front))
  expect backs.json_at("dies") == json.encode(model.dies(accepted, :back))
  expect chains.json_at("chains") == json.encode(model.chains(accepted))
  expect disputes.int_at("uploads") == batches.size
  check_contradictions(
    disputes,
    cited_in(batches, [:pending, :accepted]),
    from => clara.get("{study}/contradictions?from={from}"),
  )

  listed = clara.get("{study}/batches")
  expect listed.int_at("batches.size") == batches.size
  for at, batch in batches {
    expect listed.text_at("batches.{at}.id") == id_of(batch.path)
    expect listed.text_at("batches.{at}.status") == batch.status.name
    expect listed.json_at("batches.{at}.left_out") == json.encode(batch.left_out)
    expect listed.json_at("batches.{at}.retracted") == json.encode(batch.retracted)
  }
}

test "the server agrees with the model" (steps: Steps) with scenarios {
  set_time_limit(5m)
  with_study((clara, study) => agrees_with_model(clara, study, steps))
}

// Generated steps would seldom get as far as a restoration that a later batch contradicts.
test "restoring after another batch agrees with the model" (
  first: SmallBatch,
  second: SmallBatch,
  retracted: Picks,
  restored: Picks,
) with scenarios {
  set_time_limit(5m)
  with_study((clara, study) => agrees_with_model(clara, study, [
    :upload(first),
    :accept(0),
    :retract(retracted),
    :upload(second),
    :accept(0),
    :restore(restored),
  ]))
}
