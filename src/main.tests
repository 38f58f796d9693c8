import json
import tasks
import server/access_test { Customer }
import server/request_search
import server/scenarios { Reply, TestClient, as_user, kill, start }
import ./judgments { Coin, Judgment, Side, Verdict }
import ./model { Cited, Drawn, judged, Shown }
import ./state { Status }
import ./scenes/cabinet {
  add_accepted, add_member, change_password, id_of, invite, log_in, open_study, restoring, retract,
  retracting, try_upload, upload, with_server,
}

test "a preview pages through contradictions that don't fit in one reply" with scenarios {
  with_server(() => {
    clara = log_in("clara")
    batch = upload(clara, open_study(clara), "A=B " + "A!B ".repeat(51))
    first = clara.post("{batch}/accept/preview", "\{}")
    expect first.json_at("contradictions")
      == clara.post("{batch}/accept", "\{}").json_at("contradictions")
    expect first.int_at("contradictions.total") == 51 and first.int_at("contradictions.next") == 50

    last = clara.post("{batch}/accept/preview?from=50", "\{}")
    expect last.int_at("contradictions.items.0.judgment.index") == 51
    expect not last.contains(`"next"`) and not last.contains(`"changes"`)
  })
}

// Follows a list's `next` to its end, and returns the items of each page.
fn pages(client: TestClient, path: Str, field: Str) -> List<List<json.RawJson>> {
  var found = List<List<json.RawJson>>(), query = ""
  loop {
    expect found.size < 5  // A list that ignored `from` would never end.
    reply = client.get("{path}{query}")
    found.push(json.decode<List<json.RawJson>>(reply.json_at(field)))
    if not reply.contains(`"next"`) { return found }
    query = "{if path.has('?') { "&" } else { "?" }}from={reply.text_at("next").percent_encode()}"
  }
}

// One text field of every item on these pages.
fn listed_in(all: [List<json.RawJson>], field: Str) -> List<Text> {
  all.flat_map(page => page.map(item => item.decode<json.Tree>().at(field).text()))
}

test "the pages of studies and of batches reach each one, oldest first" with scenarios {
  with_server(() => {
    clara = log_in("clara")
    studies = List.filled_by(101, _ => open_study(clara))
    batches = List.filled_by(101, _ => upload(clara, studies[0], "A=B"))
    _ = upload(clara, studies[1], "A=B")

    (paths, field) = each((studies, "studies"), (batches, "batches"))
    found = pages(clara, paths[0].cut_last('/').0, field)
    expect found.map(page => page.size) == [100, 1]
    expect listed_in(found, "id") == paths.map(path => id_of(path))
  })
}

test "the pages of dies and of chains reach each one, in the order of their coins" with scenarios {
  with_server(() => {
    clara = log_in("clara")
    study = open_study(clara)
    coins = List.filled_by(1_002, number => number.zero_pad(4))
    batch = upload(clara, study, coins.chunks(2).map(pair => pair.join("!")).reversed().join(" "))
    added = clara.post("{batch}/accept", "\{}").json_at("changes.added_chains")

    for side in ["front", "back"] {
      dies = pages(clara, "{study}/dies/{side}", "dies")
      expect dies.map(page => page.size) == [1_000, 2] and listed_in(dies, "name") == coins
    }

    chains = pages(clara, "{study}/chains", "chains")
    expect chains.map(page => page.size) == [1_000, 2]
    expect json.encode(chains[0] + chains[1]) == added
  })
}

test "the pages of a study's contradictions reach each one" with scenarios {
  with_server(() => {
    clara = log_in("clara")
    (study, text) = (open_study(clara), "A=B " + "A!B ".repeat(101))
    batch = ModelBatch { path: upload(clara, study, text), judgments: judged(text) }
    check_study(clara, study, [batch], 0)
    expect clara.get("{study}/contradictions?from=50").int_at("contradictions.next") == 100
  })
}

test "a reader can tell that an upload has shifted the pages of contradictions" with scenarios {
  with_server(() => {
    clara = log_in("clara")
    (study, other) = (open_study(clara), open_study(clara))
    denial = upload(clara, study, "X!Y")
    _ = upload(clara, study, "A=B " + "A!B ".repeat(60))
    _ = upload(clara, other, "X=Y")
    first = clara.get("{study}/contradictions")
    expect first.int_at("uploads") == 2

    _ = upload(clara, study, "X=Y")
    second = clara.get("{study}/contradictions?from=50")
    expect second.json_at("contradictions.items.0") == first.json_at("contradictions.items.49")
    expect second.int_at("uploads") == 3
    expect clara.get("{study}/contradictions").text_at("contradictions.items.0.judgment.a") == "X"

    // An upload changes nothing that's accepted, so it leaves a curator's preview good.
    expect second.int_at("revision") == 0
    expect clara.post("{denial}/accept", `{"revision":0}`).status() == 200
  })
}

// A decision is on the batch from this many uploads ago, or else on the oldest.
type Age = Int where 0 <= it <= 2
type Index = Int where 0 <= it <= 5
type SmallBatch = List<Drawn> where 1 <= it.size <= 6

// Positions among the judgments of the batches that are accepted, whether left out, retracted or
// not. For `restore`, they're among those that are retracted, even in a withdrawn batch.
type Picks = List<Index> where 1 <= it.size <= 2

type Step =
  | upload(SmallBatch)
  | accept(Age)
  | accept_without(Age, Index)
  | accept_retracting(Age, Picks)
  | retract(Picks)
  | restore(Picks)
  | restore_any(Picks)
  | withdraw(Age)
  | crash

type Steps = List<Step> where it.size <= 14

data ModelBatch {
  path: Text,
  judgments: List<Judgment>,
  status: Status = :pending,
  left_out: List<Int> = [],
  retracted: List<Int> = [],
  restored: List<Int> = [],  // An index is here once for each time that it was restored.
}

fn cited_in(batches: [ModelBatch], statuses: [Status]) -> List<Cited> {
  var cited = List<Cited>()
  for batch in batches {
    for index, it in batch.judgments {
      if not statuses.has(batch.status) or batch.left_out.has(index) { continue }
      if batch.retracted.has(index) { continue }
      Judgment { a, b, side, verdict } = it
      cited.push(Cited { batch: id_of(batch.path), index, a, b, side, verdict })
    }
  }

  cited
}

fn in_model(batches: [ModelBatch], statuses: [Status]) -> List<Judgment> {
  cited_in(batches, statuses).map(it => it.judgment())
}

// Checks a first page of contradictions, and those that follow it, against the model.
fn check_contradictions(first: Reply, cited: [Cited], read_from: fn(Int) -> Reply) {
  total = first.int_at("contradictions.total")
  expect total == model.contradiction_count(cited.map(it => it.judgment()))
  suspects = json.encode(model.suspects(cited))
  expect first.json_at("contradictions.suspects") == suspects
  var shown = json.decode<List<Shown>>(first.json_at("contradictions.items"))
  while shown.size < total {
    page = read_from(shown.size)
    expect page.json_at("contradictions.suspects") == suspects
    more = json.decode<List<Shown>>(page.json_at("contradictions.items"))
    expect not more.is_empty()
    shown.append(more)
  }

  model.check_shown(shown, cited)
}

fn picked(batches: [ModelBatch], picks: Picks) -> List<(Text, Int)> {
  all = batches.filter(it => it.status is :accepted).flat_map(batch => {
    List.filled_by(batch.judgments.size, index => (batch.path, Int(index)))
  })

  if all.is_empty() { [] } else { picks.map(pick => all[all.size - 1 - pick % all.size]) }
}

// Returns none if one of the judgments was left out, or is already retracted.
fn with_retracted(batches: [ModelBatch], named: [(Text, Int)]) -> List<ModelBatch>? {
  var then = copy batches
  for edit batch in then {
    indexes = Set.of(named.filter(it => it.0 == batch.path).map(it => it.1)).keys()
    if indexes.any(it => batch.left_out.has(it) or batch.retracted.has(it)) { return none }
    batch.retracted = (batch.retracted + indexes).sorted()
  }

  then
}

fn picked_retracted(batches: [ModelBatch], picks: Picks) -> List<(Text, Int)> {
  all = batches.flat_map(batch => batch.retracted.map(index => (batch.path, index)))
  if all.is_empty() { [] } else { picks.map(pick => all[pick % all.size]) }
}

// Returns none if one of the judgments isn't retracted, or its batch is withdrawn.
fn with_restored(batches: [ModelBatch], named: [(Text, Int)]) -> List<ModelBatch>? {
  var then = copy batches
  for edit batch in then {
    indexes = Set.of(named.filter(it => it.0 == batch.path).map(it => it.1)).keys()
    if indexes.any(it => batch.status is :withdrawn or not batch.retracted.has(it)) { return none }
    batch.retracted.retain(it => not indexes.has(it))
    batch.restored.append(indexes)
  }

  then
}

// Previews and makes a decision that should leave the batches as `decided`, or isn't allowed if
// that's none, and checks both replies. Returns false if it was refused.
fn decide(
  clara: TestClient,
  edit batches: List<ModelBatch>,
  path: Str,
  body: Str,
  decided: List<ModelBatch>?,
) -> Bool {
  replies = [clara.post("{path}/preview", body), clara.post(path, body)]
  then = decided else {
    expect replies.all(reply => reply.status() == 409)
    return false
  }

  (before, after) = (in_model(batches, [:accepted]), in_model(then, [:accepted]))
  count = model.contradiction_count(after)
  expect replies.map(reply => reply.status()) == [200, if count > 0 { 409 } else { 200 }]
  for reply in replies {
    if count > 0 {
      cited = cited_in(then, [:accepted])
      check_contradictions(reply, cited, from => clara.post("{path}/preview?from={from}", body))
    } else {
      expect reply.json_at("changes") == json.encode(model.changes(before, after))
    }
  }

  if count == 0 { batches = then }
  count == 0
}

data Uploaded is json.Json {
  a: Coin,
  b: Coin,
  side: Side,
  verdict: Verdict,
  earlier_retractions: List<json.RawJson> = [],
}

fn agrees_with_model(steps: [Step]) {
  clara = log_in("clara")
  study = open_study(clara)
  var batches = List<ModelBatch>(), decisions = 0
  for step in steps {
    match step {
      :upload(drawn) => {
        judgments = model.judgments_of(drawn)
        if judgments.is_empty() { continue }
        path = "{study}/batches/{try_upload(clara, study, judgments).text_at("id")}"
        batches.push(ModelBatch { path, judgments })
      }
      :accept(age) | :accept_without(age, _) | :accept_retracting(age, _) | :withdraw(age) => {
        if batches.is_empty() { continue }
        at = max(batches.size - 1 - age, 0)
        var decided = copy batches[at], body = "\{}"
        decided.status = if step is :withdraw(_) { :withdrawn } else { :accepted }
        if step is :accept_without(_, index) {
          decided.left_out = [index % decided.judgments.size]
          body = json.object().put("leave_out", decided.left_out).finish()
        }

        var named = List<(Text, Int)>(), then = copy batches
        if step is :accept_retracting(_, picks) {
          named = picked(batches, picks)
          body = retracting(named).finish()
        }

        then[at] = decided
        path = "{decided.path}/{if step is :withdraw(_) { "withdraw" } else { "accept" }}"
        is_late = batches[at].status is :withdrawn or batches[at].status == decided.status
        expected = if is_late { none } else { with_retracted(then, named) }
        if decide(clara, edit batches, path, body, expected) { decisions += 1 }
      }
      :retract(picks) => {
        named = picked(batches, picks)
        if named.is_empty() { continue }
        (body, expected) = (retracting(named).finish(), with_retracted(batches, named))
        if decide(clara, edit batches, "{study}/retract", body, expected) { decisions += 1 }
      }
      :restore(picks) | :restore_any(picks) => {
        named = if step is :restore(_) {
          picked_retracted(batches, picks)
        } else {
          picked(batches, picks)
        }

        if named.is_empty() { continue }
        (body, expected) = (restoring(named).finish(), with_restored(batches, named))
        if decide(clara, edit batches, "{study}/restore", body, expected) { decisions += 1 }
      }
      :crash => {
        kill()
        start([])
      }
    }

    check_study(clara, study, batches, decisions)
  }

  // Whatever was decided, each batch still reads as it was uploaded.
  for batch in batches {
    shown = json.decode<List<Uploaded>>(clara.get(batch.path).json_at("judgments"))
    expect shown.map(it => Judgment { a: it.a, b: it.b, side: it.side, verdict: it.verdict })
      == batch.judgments
    for index, it in shown {
      expect it.earlier_retractions.size == batch.restored.count(restored => restored == index)
    }
  }
}

// Checks all that can be read about a study.
fn check_study(clara: TestClient, study: Str, batches: [ModelBatch], decisions: Int) {
  [summary, fronts, backs, chains, disputes] = [
    "", "/dies/front", "/dies/back", "/chains", "/contradictions",
  ].map(part => {
    reply = clara.get("{study}{part}")
    expect reply.int_at("revision") == decisions
    reply
  }) else panic("there's a reply for each part")

  accepted = in_model(batches, [:accepted])
  expect summary.json_at("counts") == json.encode(model.counts(accepted))
  expect fronts.json_at("dies") == json.encode(model.dies(accepted, :front))
  expect backs.json_at("dies") == json.encode(model.dies(accepted, :back))
  expect chains.json_at("chains") == json.encode(model.chains(accepted))
  expect disputes.int_at("uploads") == batches.size
  check_contradictions(
    disputes,
    cited_in(batches, [:pending, :accepted]),
    from => clara.get("{study}/contradictions?from={from}"),
  )

  listed = clara.get("{study}/batches")
  expect listed.int_at("batches.size") == batches.size
  for at, batch in batches {
    expect listed.text_at("batches.{at}.id") == id_of(batch.path)
    expect listed.text_at("batches.{at}.status") == batch.status.name
    expect listed.json_at("batches.{at}.left_out") == json.encode(batch.left_out)
    expect listed.json_at("batches.{at}.retracted") == json.encode(batch.retracted)
  }
}

test "the server agrees with the model" (steps: Steps) with scenarios {
  set_time_limit(5m)
  with_server(() => agrees_with_model(steps))
}

// Generated steps would seldom get as far as a restoration that a later batch contradicts.
test "restoring after another batch agrees with the model" (
  first: SmallBatch,
  second: SmallBatch,
  retracted: Picks,
  restored: Picks,
) with scenarios {
  set_time_limit(5m)
  with_server(() => agrees_with_model([
    :upload(first),
    :accept(0),
    :retract(retracted),
    :upload(second),
    :accept(0),
    :restore(restored),
  ]))
}

test "whatever fails, an acknowledged step is kept, and a retry doesn't take it twice"
    with scenarios {
  set_time_limit(5m)
  with_server(() => {
    clara = log_in("clara")
    study = open_study(clara)
    (earlier, later) = (upload(clara, study, "A=B"), upload(clara, study, "C=D"))
    expect clara.post("{earlier}/accept", "\{}").status() == 200

    replies = simulate(() => tasks.map_index(3, at => keyed_step(clara, at, study, earlier, later)))
    listed = clara.get("{study}/batches")
    if replies[0].end is :status(200) { expect listed.text_at("batches.0.status") == "withdrawn" }
    if replies[1].end is :status(200) { expect listed.text_at("batches.1.status") == "accepted" }
    if replies[2].end is :status(201) { expect listed.int_at("batches.size") == 3 }

    retries = tasks.map_index(3, at => keyed_step(clara, at, study, earlier, later).status())
    expect retries == [200, 200, 201]
    expect clara.get("{study}/batches").int_at("batches.size") == 3
    expect clara.get(study).int_at("revision") == 3
    expect clara.get("{study}/dies/front").json_at("dies") == `[{"name":"C","coins":["C","D"]}]`
  })
}

fn keyed_step(curator: TestClient, at: Int, study: Str, earlier: Str, later: Str) -> Reply {
  keyed = curator.with_header("idempotency-key", "step-{at}")
  match at {
    0 => keyed.post("{earlier}/withdraw", "\{}")
    1 => keyed.post("{later}/accept", "\{}")
    else => try_upload(keyed, study, judged("E=F"))
  }
}

test "whatever fails, an acceptance and its retraction are saved together or not at all"
    with scenarios {
  set_time_limit(5m)
  with_server(() => {
    clara = log_in("clara")
    study = open_study(clara)
    (earlier, later) = (add_accepted(clara, study, "A=B C=D"), upload(clara, study, "A!B"))
    (paths, bodies) = (
      ["{later}/accept", "{study}/retract"],
      [0, 1].map(at => retracting([(earlier, at)]).finish()),
    )
    keyed = [0, 1].map(at => clara.with_header("idempotency-key", "step-{at}"))

    replies = simulate(() => tasks.map_index(2, at => keyed[at].post(paths[at], bodies[at])))
    listed = clara.get("{study}/batches")
    retracted = json.decode<List<Int>>(listed.json_at("batches.0.retracted"))
    expect retracted.has(0) == (listed.text_at("batches.1.status") == "accepted")
    for at, reply in replies {
      if reply.end is :status(200) { expect retracted.has(at) }
    }

    for at in 0..2 { expect keyed[at].post(paths[at], bodies[at]).status() == 200 }
    expect clara.get(study).int_at("revision") == 3
    expect clara.get(earlier).json_at("batch.retracted") == "[0,1]"
  })
}

test "whatever fails, a retraction's record is kept just once while it's restored" with scenarios {
  set_time_limit(5m)
  with_server(() => {
    clara = log_in("clara")
    study = open_study(clara)
    batch = add_accepted(clara, study, "A=B C=D")
    named = [(batch, 0), (batch, 1)]
    mistake = retracting(named).put("reason", "Worn").finish()
    expect clara.post("{study}/retract", mistake).status() == 200
    (keyed, body) = (clara.with_header("idempotency-key", "restore"), restoring(named).finish())

    reply = simulate(() => keyed.post("{study}/restore", body))
    shown = clara.get(batch).json_at("judgments")
    is_done = clara.get(study).int_at("revision") == 3
    expect is_done or reply.end is not :status(200)
    expect shown.count("Worn") == 2 and shown.count("restored") == if is_done { 2 } else { 0 }

    expect keyed.post("{study}/restore", body).int_at("revision") == 3
    expect clara.get(batch).json_at("judgments").count("restored") == 2
  })
}

// The next two tests find each route by themselves, starting from these requests.
fn set_up_team(name: Str) -> Customer {
  clara = log_in("clara")
  (curator, joined) = (add_member(clara, "{name}c", "curator"), add_member(clara, "{name}r"))
  expect invite(clara, "{name}h", "head_curator").status() == 201
  researcher =
    as_user("{name}r").with_login(change_password(joined, "{name}r password", "a new password"))
  study = open_study(curator)
  paths =
    ["A=B X=Y Y=Z", "B=C", "A!C", "{name}=A/back"].map(text => upload(researcher, study, text))
  for path in paths[..2] { expect curator.post("{path}/accept", "\{}").status() == 200 }
  named = [(paths[0], 1), (paths[0], 2)]
  expect curator.post("{study}/retract", retracting(named).finish()).status() == 200
  expect curator.post("{study}/restore", restoring(named[1..]).finish()).status() == 200
  Customer {
    people: [clara, curator, researcher],
    refused: [
      (researcher, "/members/*"),
      (researcher, "POST /studies/:study/retract /studies/:study/restore"),
      (
        researcher,
        "POST /studies /studies/:study/batches/:batch/accept /studies/:study/batches/:batch/withdraw",
      ),
    ],
  }
}

test "strangers get nothing, and researchers can't use the curators' routes" with scenarios {
  set_time_limit(5m)
  access_test.run(with_server, set_up_team, [:shared("/*")])
}

test "no sequence of requests breaks a rule" (seed: request_search.Seed) with scenarios {
  set_time_limit(5m)
  request_search.run(with_server, seed, set_up_team)
}

test "the members come all at once, or in pages of any size" with scenarios {
  with_server(() => {
    clara = log_in("clara")
    for name in ["rita", "carl", "hedy"] { expect invite(clara, name, "curator").status() == 201 }
    whole = pages(clara, "/members", "members")
    expect whole.map(page => page.size) == [4]
    for limit in [1, 2, 3, 4, 5, Int.max_value()] {
      found = pages(clara, "/members?limit={limit}", "members")
      expect found.all(page => page.size <= limit)
        and listed_in(found, "id") == listed_in(whole, "id")
    }

    expect clara.get("/members?limit=0").status() == 400
    expect clara.get("/members?from=garbled").status() == 200
  })
}
