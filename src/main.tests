import json
import tasks
import server/access_test { Customer }
import server/request_search
import server/scenarios { Reply, TestClient, anonymous, as_user, kill, start }
import ./judgments { Coin, Judgment, Side, Verdict }
import ./model { Cited, Drawn, judged, Shown }
import ./state { Status }
import ./scenes/cabinet {
  add_accepted, add_member, change_password, id_of, invite, log_in, open_study, restoring,
  retracting, try_log_in, try_upload, upload, with_server,
}

test "a curator opens a study, which survives a crash" with scenarios {
  with_server(() => {
    clara = log_in("clara")
    study = open_study(clara)
    expect clara.post("/studies", `{"title":""}`).status() == 400

    kill()
    start([])
    listed = clara.get("/studies")
    expect listed.int_at("studies.size") == 1
    expect "/studies/{listed.text_at("studies.0.id")}" == study
    expect anonymous().get("/studies").status() == 401
  })
}

test "an uploaded batch reads back, in its own study alone" with scenarios {
  with_server(() => {
    clara = log_in("clara")
    (rita, study, other) = (add_member(clara, "rita"), open_study(clara), open_study(clara))
    batch = upload(rita, study, "A=B RO\u{308}!A/back")

    shown = clara.get(batch)
    expect shown.text_at("batch.uploaded.by") == "rita" and shown.int_at("batch.size") == 2
    expect shown.json_at("judgments.1")
      == `{"index":1,"a":"RÖ","b":"A","side":"back","verdict":"different"}`
    expect rita.get("{study}/batches").json_at("batches.0") == shown.json_at("batch")
    expect rita.get("{other}/batches").int_at("batches.size") == 0
    expect rita.get(batch.replace(study, other)).status() == 404
  })
}

test "a bad upload is refused whole, and says where it's wrong" with scenarios {
  with_server(() => {
    clara = log_in("clara")
    study = open_study(clara)
    refused = try_upload(clara, study, judged("A=B Ö!O\u{308}"))
    expect refused.status() == 400 and refused.text_at("field") == "judgments[1].b"
    expect try_upload(clara, study, judged("\u{7}=B")).text_at("field") == "judgments[0].a"
    expect try_upload(clara, study, []).status() == 400
    expect try_upload(clara, "/studies/none", judged("A=B")).status() == 404
    expect clara.get("{study}/batches").int_at("batches.size") == 0
  })
}

test "a member whose uploads stall keeps only their own others waiting" with scenarios {
  with_server(() => {
    clara = log_in("clara")
    study = open_study(clara)
    rita = add_member(clara, "rita")
    token = try_log_in("rita").text_at("token")
    head = [
      "POST {study}/batches HTTP/1.1",
      "host: localhost",
      "authorization: Bearer {token}",
      "content-type: application/json",
      "content-length: {8 << 20}",
      "",
      "",
    ].join("\r\n")

    for connection in ["one", "two"] { _ = scenarios.write(connection, head, 1s) }
    expect try_upload(clara.with_timeout(1s), study, judged("A=B")).status() == 201
    expect cabinet.refusal(try_upload(rita.with_timeout(1m), study, judged("A=B"))) == "429 busy"

    scenarios.close("one")
    expect try_upload(rita, study, judged("A=B")).status() == 201
    expect clara.get("{study}/batches").int_at("batches.size") == 2
  })
}

test "a curator accepts a batch once, and gets the new counts and chains" with scenarios {
  with_server(() => {
    clara = log_in("clara")
    (rita, study) = (add_member(clara, "rita"), open_study(clara))
    batch = upload(rita, study, "A=B B=C/back")
    expect rita.post("{batch}/accept", "\{}").status() == 403

    accepted = clara.post("{batch}/accept", "\{}")
    expect accepted.json_at("changes.after")
      == `{"coins":3,"front_dies":2,"back_dies":2,"pairings":3,"chains":1,`
        + `"unjudged_fronts":1,"unjudged_backs":1}`
    expect accepted.json_at("changes.added_chains.0.pairings.2")
      == `{"front":"C","back":"B","coins":["C"]}`
    expect rita.get(batch).text_at("batch.accepted.by") == "clara"
    expect clara.post("{batch}/accept", "\{}").text_at("error") == "not_pending"
  })
}

test "a contradiction is refused with its chain, and the rest can be accepted" with scenarios {
  with_server(() => {
    clara = log_in("clara")
    study = open_study(clara)
    (first, second) = (upload(clara, study, "X=Y A!C A=B"), upload(clara, study, "C=D B=C"))
    expect clara.post("{first}/accept", `{"leave_out":[0]}`).status() == 200

    refused = clara.post("{second}/accept", "\{}")
    expect refused.status() == 409 and refused.int_at("contradictions.total") == 1
    cited = ["judgment", "chain.0", "chain.1"].map(part => {
      at = "contradictions.items.0.{part}"
      ("{study}/batches/{refused.text_at("{at}.batch")}", refused.int_at("{at}.index"))
    })

    expect cited == [(first, 1), (first, 2), (second, 1)]
    expect clara.get(second).text_at("batch.status") == "pending"

    expect clara.post("{second}/accept", `{"leave_out":[2]}`).status() == 400
    expect clara.post("{second}/accept", `{"leave_out":[1,1]}`).int_at("changes.after.front_dies")
      == 2
    expect clara.get(second).json_at("batch.left_out") == "[1]"
  })
}

test "when curators accept clashing batches at once, just one is refused" with scenarios {
  with_server(() => {
    clara = log_in("clara")
    study = open_study(clara)
    paths = ["A=B", "B=C", "A!C"].map(text => upload(clara, study, text))
    statuses = simulate(only: [], () => {
      tasks.map_index(3, at => clara.post("{paths[at]}/accept", "\{}").status())
    })

    expect statuses.sorted() == [200, 200, 409]
  })
}

test "withdrawing splits a group only where nothing else connects it" with scenarios {
  with_server(() => {
    clara = log_in("clara")
    (rita, study) = (add_member(clara, "rita"), open_study(clara))
    (first, second) = (upload(rita, study, "A=B B=C C=D"), upload(rita, study, "A=C B=D/back"))
    for batch in [first, second] { expect clara.post("{batch}/accept", "\{}").status() == 200 }
    expect rita.post("{first}/withdraw", "\{}").status() == 403

    withdrawn = clara.post("{first}/withdraw", "\{}")
    expect withdrawn.int_at("changes.before.front_dies") == 1
    expect withdrawn.int_at("changes.after.front_dies") == 3
    expect withdrawn.text_at("changes.added_chains.0.pairings.1.front") == "A"
    expect withdrawn.json_at("changes.added_chains.0.pairings.1.coins") == `["C"]`

    shown = rita.get(first)
    expect shown.text_at("batch.withdrawn.by") == "clara" and shown.int_at("judgments.size") == 3
    expect clara.post("{first}/withdraw", "\{}").text_at("error") == "already_withdrawn"
    expect clara.post("{first}/accept", "\{}").text_at("error") == "not_pending"
  })
}

test "withdrawing a batch clears the way for one that contradicts it" with scenarios {
  with_server(() => {
    clara = log_in("clara")
    study = open_study(clara)
    (first, second) = (upload(clara, study, "A=B"), upload(clara, study, "A!B"))
    expect clara.post("{first}/accept", "\{}").status() == 200
    expect clara.post("{second}/accept", "\{}").status() == 409
    expect clara.post("{first}/withdraw", "\{}").int_at("changes.after.coins") == 0
    expect clara.post("{second}/accept", "\{}").int_at("changes.after.front_dies") == 2
  })
}

test "a preview changes nothing, and shows what the decision then does" with scenarios {
  with_server(() => {
    clara = log_in("clara")
    (rita, study) = (add_member(clara, "rita"), open_study(clara))
    batch = upload(rita, study, "A=B B=C/back")
    for revision, decision in ["accept", "withdraw"] {
      preview = rita.post("{batch}/{decision}/preview", "\{}")
      expect preview.int_at("revision") == revision
      done = clara.post("{batch}/{decision}", json.object().put("revision", revision).finish())
      expect done.json_at("changes") == preview.json_at("changes")
      expect done.int_at("revision") == revision + 1
    }
  })
}

test "a decision on a stale preview is refused" with scenarios {
  with_server(() => {
    clara = log_in("clara")
    study = open_study(clara)
    (first, second) = (upload(clara, study, "A=B"), upload(clara, study, "B=C"))
    expect clara.post("{first}/accept", `{"revision":0}`).status() == 200
    expect clara.post("{second}/accept", `{"revision":0}`).text_at("error") == "study_changed"
    expect clara.post("{first}/withdraw", `{"revision":0}`).text_at("error") == "study_changed"
    expect clara.post("{second}/accept", `{"revision":1}`).status() == 200
  })
}

test "a preview pages through contradictions that don't fit in one reply" with scenarios {
  with_server(() => {
    clara = log_in("clara")
    batch = upload(clara, open_study(clara), "A=B " + "A!B ".repeat(51))
    first = clara.post("{batch}/accept/preview", "\{}")
    expect first.json_at("contradictions")
      == clara.post("{batch}/accept", "\{}").json_at("contradictions")
    expect first.int_at("contradictions.total") == 51 and first.int_at("contradictions.next") == 50

    last = clara.post("{batch}/accept/preview?from=50", "\{}")
    expect last.int_at("contradictions.items.0.judgment.index") == 51
    expect not last.contains(`"next"`) and not last.contains(`"changes"`)
  })
}

// Follows a list's `next` to its end, and returns the items of each page.
fn pages(client: TestClient, path: Str, field: Str) -> List<List<json.RawJson>> {
  var found = List<List<json.RawJson>>(), query = ""
  loop {
    expect found.size < 5  // A list that ignored `from` would never end.
    reply = client.get("{path}{query}")
    found.push(json.decode<List<json.RawJson>>(reply.json_at(field)))
    if not reply.contains(`"next"`) { return found }
    query = "{if path.has('?') { "&" } else { "?" }}from={reply.text_at("next").percent_encode()}"
  }
}

// One text field of every item on these pages.
fn listed_in(all: [List<json.RawJson>], field: Str) -> List<Text> {
  all.flat_map(page => page.map(item => item.decode<json.Tree>().at(field).text()))
}

test "the pages of studies and of batches reach each one, oldest first" with scenarios {
  with_server(() => {
    clara = log_in("clara")
    studies = List.filled_by(101, _ => open_study(clara))
    batches = List.filled_by(101, _ => upload(clara, studies[0], "A=B"))
    _ = upload(clara, studies[1], "A=B")

    (paths, field) = each((studies, "studies"), (batches, "batches"))
    found = pages(clara, paths[0].cut_last('/').0, field)
    expect found.map(page => page.size) == [100, 1]
    expect listed_in(found, "id") == paths.map(path => id_of(path))
  })
}

test "the pages of dies and of chains reach each one, in the order of their coins" with scenarios {
  with_server(() => {
    clara = log_in("clara")
    study = open_study(clara)
    coins = List.filled_by(1_002, number => number.zero_pad(4))
    batch = upload(clara, study, coins.chunks(2).map(pair => pair.join("!")).reversed().join(" "))
    added = clara.post("{batch}/accept", "\{}").json_at("changes.added_chains")

    for side in ["front", "back"] {
      dies = pages(clara, "{study}/dies/{side}", "dies")
      expect dies.map(page => page.size) == [1_000, 2] and listed_in(dies, "name") == coins
    }

    chains = pages(clara, "{study}/chains", "chains")
    expect chains.map(page => page.size) == [1_000, 2]
    expect json.encode(chains[0] + chains[1]) == added
  })
}

test "the pages of a study's contradictions reach each one" with scenarios {
  with_server(() => {
    clara = log_in("clara")
    (study, text) = (open_study(clara), "A=B " + "A!B ".repeat(101))
    batch = ModelBatch { path: upload(clara, study, text), judgments: judged(text) }
    check_study(clara, study, [batch], 0)
    expect clara.get("{study}/contradictions?from=50").int_at("contradictions.next") == 100
  })
}

test "a reader can tell that an upload has shifted the pages of contradictions" with scenarios {
  with_server(() => {
    clara = log_in("clara")
    (study, other) = (open_study(clara), open_study(clara))
    denial = upload(clara, study, "X!Y")
    _ = upload(clara, study, "A=B " + "A!B ".repeat(60))
    _ = upload(clara, other, "X=Y")
    first = clara.get("{study}/contradictions")
    expect first.int_at("uploads") == 2

    _ = upload(clara, study, "X=Y")
    second = clara.get("{study}/contradictions?from=50")
    expect second.json_at("contradictions.items.0") == first.json_at("contradictions.items.49")
    expect second.int_at("uploads") == 3
    expect clara.get("{study}/contradictions").text_at("contradictions.items.0.judgment.a") == "X"

    // An upload changes nothing that's accepted, so it leaves a curator's preview good.
    expect second.int_at("revision") == 0
    expect clara.post("{denial}/accept", `{"revision":0}`).status() == 200
  })
}

test "a study shows the dies and chains of what's accepted, and nothing else" with scenarios {
  with_server(() => {
    clara = log_in("clara")
    (rita, study, other) = (add_member(clara, "rita"), open_study(clara), open_study(clara))
    batch = upload(rita, study, "C=A B=C/back D!A")
    _ = upload(rita, study, "A=B")
    accepted = clara.post("{batch}/accept", "\{}")

    expect rita.get(study).json_at("counts") == accepted.json_at("changes.after")
    expect rita.get("{study}/chains").json_at("chains") == accepted.json_at("changes.added_chains")
    expect rita.get("{study}/dies/front").json_at("dies.0") == `{"name":"A","coins":["A","C"]}`
    expect rita.get("{study}/dies/back?from=1").json_at("dies.0")
      == `{"name":"B","coins":["B","C"]}`
    for part in ["", "/chains", "/dies/front", "/dies/back", "/contradictions"] {
      expect rita.get("{study}{part}").int_at("revision") == 1
      expect rita.get("{other}{part}").int_at("revision") == 0
    }

    expect rita.get("{study}/dies/edge").status() == 404
    expect rita.get(other).int_at("counts.coins") == 0
    for part in ["", "/chains", "/dies/front", "/contradictions", "/batches"] {
      expect rita.get("/studies/none{part}").status() == 404
    }
  })
}

test "two pending batches show their contradiction until one is turned down" with scenarios {
  with_server(() => {
    clara = log_in("clara")
    study = open_study(clara)
    (first, _) = (upload(clara, study, "A=B B=C"), upload(clara, study, "C!A"))
    expect clara.get("{study}/contradictions").int_at("contradictions.items.0.chain.size") == 2
    expect clara.post("{first}/withdraw", "\{}").int_at("changes.removed_chains.size") == 0
    settled = clara.get("{study}/contradictions")
    expect settled.int_at("contradictions.total") == 0 and settled.int_at("revision") == 1
  })
}

test "a contradiction cites each judgment as it was uploaded" with scenarios {
  with_server(() => {
    clara = log_in("clara")
    study = open_study(clara)
    first = upload(clara, study, "A=C/back A=C B=A/back")
    second = upload(clara, study, "B=C/back A!C/back")
    expect clara.post("{first}/accept", `{"leave_out":[0]}`).status() == 200

    (one, two) = (id_of(first), id_of(second))
    expected = Shown {
      judgment: Cited { batch: two, index: 1, a: "A", b: "C", side: :back, verdict: :different },
      chain: [
        Cited { batch: one, index: 2, a: "B", b: "A", side: :back, verdict: :same },
        Cited { batch: two, index: 0, a: "B", b: "C", side: :back, verdict: :same },
      ],
    }

    replies = [
      clara.get("{study}/contradictions"),
      clara.post("{second}/accept/preview", "\{}"),
      clara.post("{second}/accept", "\{}"),
    ]

    for reply in replies {
      expect reply.json_at("contradictions.items") == json.encode([expected])
    }
  })
}

// A decision is on the batch from this many uploads ago, or else on the oldest.
type Age = Int where 0 <= it <= 2
type Index = Int where 0 <= it <= 5
type SmallBatch = List<Drawn> where 1 <= it.size <= 6

// Positions among the judgments of the batches that are accepted, whether left out, retracted or
// not. For `restore`, they're among those that are retracted, even in a withdrawn batch.
type Picks = List<Index> where 1 <= it.size <= 2

type Step =
  | upload(SmallBatch)
  | accept(Age)
  | accept_without(Age, Index)
  | accept_retracting(Age, Picks)
  | retract(Picks)
  | restore(Picks)
  | restore_any(Picks)
  | withdraw(Age)
  | crash

type Steps = List<Step> where it.size <= 14

data ModelBatch {
  path: Text,
  judgments: List<Judgment>,
  status: Status = :pending,
  left_out: List<Int> = [],
  retracted: List<Int> = [],
  restored: List<Int> = [],  // An index is here once for each time that it was restored.
}

fn cited_in(batches: [ModelBatch], statuses: [Status]) -> List<Cited> {
  var cited = List<Cited>()
  for batch in batches {
    for index, it in batch.judgments {
      if not statuses.has(batch.status) or batch.left_out.has(index) { continue }
      if batch.retracted.has(index) { continue }
      Judgment { a, b, side, verdict } = it
      cited.push(Cited { batch: id_of(batch.path), index, a, b, side, verdict })
    }
  }

  cited
}

fn in_model(batches: [ModelBatch], statuses: [Status]) -> List<Judgment> {
  cited_in(batches, statuses).map(it => it.judgment())
}

// Checks a first page of contradictions, and those that follow it, against the model.
fn check_contradictions(first: Reply, cited: [Cited], read_from: fn(Int) -> Reply) {
  total = first.int_at("contradictions.total")
  expect total == model.contradiction_count(cited.map(it => it.judgment()))
  suspects = json.encode(model.suspects(cited))
  expect first.json_at("contradictions.suspects") == suspects
  var shown = json.decode<List<Shown>>(first.json_at("contradictions.items"))
  while shown.size < total {
    page = read_from(shown.size)
    expect page.json_at("contradictions.suspects") == suspects
    more = json.decode<List<Shown>>(page.json_at("contradictions.items"))
    expect not more.is_empty()
    shown.append(more)
  }

  model.check_shown(shown, cited)
}

fn picked(batches: [ModelBatch], picks: Picks) -> List<(Text, Int)> {
  all = batches.filter(it => it.status is :accepted).flat_map(batch => {
    List.filled_by(batch.judgments.size, index => (batch.path, Int(index)))
  })

  if all.is_empty() { [] } else { picks.map(pick => all[all.size - 1 - pick % all.size]) }
}

// Returns none if one of the judgments was left out, or is already retracted.
fn with_retracted(batches: [ModelBatch], named: [(Text, Int)]) -> List<ModelBatch>? {
  var then = copy batches
  for edit batch in then {
    indexes = Set.of(named.filter(it => it.0 == batch.path).map(it => it.1)).keys()
    if indexes.any(it => batch.left_out.has(it) or batch.retracted.has(it)) { return none }
    batch.retracted = (batch.retracted + indexes).sorted()
  }

  then
}

fn picked_retracted(batches: [ModelBatch], picks: Picks) -> List<(Text, Int)> {
  all = batches.flat_map(batch => batch.retracted.map(index => (batch.path, index)))
  if all.is_empty() { [] } else { picks.map(pick => all[pick % all.size]) }
}

// Returns none if one of the judgments isn't retracted, or its batch is withdrawn.
fn with_restored(batches: [ModelBatch], named: [(Text, Int)]) -> List<ModelBatch>? {
  var then = copy batches
  for edit batch in then {
    indexes = Set.of(named.filter(it => it.0 == batch.path).map(it => it.1)).keys()
    if indexes.any(it => batch.status is :withdrawn or not batch.retracted.has(it)) { return none }
    batch.retracted.retain(it => not indexes.has(it))
    batch.restored.append(indexes)
  }

  then
}

// Previews and makes a decision that should leave the batches as `decided`, or isn't allowed if
// that's none, and checks both replies. Returns false if it was refused.
fn decide(
  clara: TestClient,
  edit batches: List<ModelBatch>,
  path: Str,
  body: Str,
  decided: List<ModelBatch>?,
) -> Bool {
  replies = [clara.post("{path}/preview", body), clara.post(path, body)]
  then = decided else {
    expect replies.all(reply => reply.status() == 409)
    return false
  }

  (before, after) = (in_model(batches, [:accepted]), in_model(then, [:accepted]))
  count = model.contradiction_count(after)
  expect replies.map(reply => reply.status()) == [200, if count > 0 { 409 } else { 200 }]
  for reply in replies {
    if count > 0 {
      cited = cited_in(then, [:accepted])
      check_contradictions(reply, cited, from => clara.post("{path}/preview?from={from}", body))
    } else {
      expect reply.json_at("changes") == json.encode(model.changes(before, after))
    }
  }

  if count == 0 { batches = then }
  count == 0
}

data Uploaded is json.Json {
  a: Coin,
  b: Coin,
  side: Side,
  verdict: Verdict,
  earlier_retractions: List<json.RawJson> = [],
}

fn agrees_with_model(steps: [Step]) {
  clara = log_in("clara")
  study = open_study(clara)
  var batches = List<ModelBatch>(), decisions = 0
  for step in steps {
    match step {
      :upload(drawn) => {
        judgments = model.judgments_of(drawn)
        if judgments.is_empty() { continue }
        path = "{study}/batches/{try_upload(clara, study, judgments).text_at("id")}"
        batches.push(ModelBatch { path, judgments })
      }
      :accept(age) | :accept_without(age, _) | :accept_retracting(age, _) | :withdraw(age) => {
        if batches.is_empty() { continue }
        at = max(batches.size - 1 - age, 0)
        var decided = copy batches[at], body = "\{}"
        decided.status = if step is :withdraw(_) { :withdrawn } else { :accepted }
        if step is :accept_without(_, index) {
          decided.left_out = [index % decided.judgments.size]
          body = json.object().put("leave_out", decided.left_out).finish()
        }

        var named = List<(Text, Int)>(), then = copy batches
        if step is :accept_retracting(_, picks) {
          named = picked(batches, picks)
          body = retracting(named).finish()
        }

        then[at] = decided
        path = "{decided.path}/{if step is :withdraw(_) { "withdraw" } else { "accept" }}"
        is_late = batches[at].status is :withdrawn or batches[at].status == decided.status
        expected = if is_late { none } else { with_retracted(then, named) }
        if decide(clara, edit batches, path, body, expected) { decisions += 1 }
      }
      :retract(picks) => {
        named = picked(batches, picks)
        if named.is_empty() { continue }
        (body, expected) = (retracting(named).finish(), with_retracted(batches, named))
        if decide(clara, edit batches, "{study}/retract", body, expected) { decisions += 1 }
      }
      :restore(picks) | :restore_any(picks) => {
        named = if step is :restore(_) {
          picked_retracted(batches, picks)
        } else {
          picked(batches, picks)
        }

        if named.is_empty() { continue }
        (body, expected) = (restoring(named).finish(), with_restored(batches, named))
        if decide(clara, edit batches, "{study}/restore", body, expected) { decisions += 1 }
      }
      :crash => {
        kill()
        start([])
      }
    }

    check_study(clara, study, batches, decisions)
  }

  // Whatever was decided, each batch still reads as it was uploaded.
  for batch in batches {
    shown = json.decode<List<Uploaded>>(clara.get(batch.path).json_at("judgments"))
    expect shown.map(it => Judgment { a: it.a, b: it.b, side: it.side, verdict: it.verdict })
      == batch.judgments
    for index, it in shown {
      expect it.earlier_retractions.size == batch.restored.count(restored => restored == index)
    }
  }
}

// Checks all that can be read about a study.
fn check_study(clara: TestClient, study: Str, batches: [ModelBatch], decisions: Int) {
  [summary, fronts, backs, chains, disputes] = [
    "", "/dies/front", "/dies/back", "/chains", "/contradictions",
  ].map(part => {
    reply = clara.get("{study}{part}")
    expect reply.int_at("revision") == decisions
    reply
  }) else panic("there's a reply for each part")

  accepted = in_model(batches, [:accepted])
  expect summary.json_at("counts") == json.encode(model.counts(accepted))
  expect fronts.json_at("dies") == json.encode(model.dies(accepted, :front))
  expect backs.json_at("dies") == json.encode(model.dies(accepted, :back))
  expect chains.json_at("chains") == json.encode(model.chains(accepted))
  expect disputes.int_at("uploads") == batches.size
  check_contradictions(
    disputes,
    cited_in(batches, [:pending, :accepted]),
    from => clara.get("{study}/contradictions?from={from}"),
  )

  listed = clara.get("{study}/batches")
  expect listed.int_at("batches.size") == batches.size
  for at, batch in batches {
    expect listed.text_at("batches.{at}.id") == id_of(batch.path)
    expect listed.text_at("batches.{at}.status") == batch.status.name
    expect listed.json_at("batches.{at}.left_out") == json.encode(batch.left_out)
    expect listed.json_at("batches.{at}.retracted") == json.encode(batch.retracted)
  }
}

test "the server agrees with the model" (steps: Steps) with scenarios {
  set_time_limit(5m)
  with_server(() => agrees_with_model(steps))
}

// Generated steps would seldom get as far as a restoration that a later batch contradicts.
test "restoring after another batch agrees with the model" (
  first: SmallBatch,
  second: SmallBatch,
  retracted: Picks,
  restored: Picks,
) with scenarios {
  set_time_limit(5m)
  with_server(() => agrees_with_model([
    :upload(first),
    :accept(0),
    :retract(retracted),
    :upload(second),
    :accept(0),
    :restore(restored),
  ]))
}

test "whatever fails, an acknowledged step is kept, and a retry doesn't take it twice"
    with scenarios {
  set_time_limit(5m)
  with_server(() => {
    clara = log_in("clara")
    study = open_study(clara)
    (earlier, later) = (upload(clara, study, "A=B"), upload(clara, study, "C=D"))
    expect clara.post("{earlier}/accept", "\{}").status() == 200

    replies = simulate(() => tasks.map_index(3, at => keyed_step(clara, at, study, earlier, later)))
    listed = clara.get("{study}/batches")
    if replies[0].end is :status(200) { expect listed.text_at("batches.0.status") == "withdrawn" }
    if replies[1].end is :status(200) { expect listed.text_at("batches.1.status") == "accepted" }
    if replies[2].end is :status(201) { expect listed.int_at("batches.size") == 3 }

    retries = tasks.map_index(3, at => keyed_step(clara, at, study, earlier, later).status())
    expect retries == [200, 200, 201]
    expect clara.get("{study}/batches").int_at("batches.size") == 3
    expect clara.get(study).int_at("revision") == 3
    expect clara.get("{study}/dies/front").json_at("dies") == `[{"name":"C","coins":["C","D"]}]`
  })
}

fn keyed_step(curator: TestClient, at: Int, study: Str, earlier: Str, later: Str) -> Reply {
  keyed = curator.with_header("idempotency-key", "step-{at}")
  match at {
    0 => keyed.post("{earlier}/withdraw", "\{}")
    1 => keyed.post("{later}/accept", "\{}")
    else => try_upload(keyed, study, judged("E=F"))
  }
}

test "whatever fails, an acceptance and its retraction are saved together or not at all"
    with scenarios {
  set_time_limit(5m)
  with_server(() => {
    clara = log_in("clara")
    study = open_study(clara)
    (earlier, later) = (add_accepted(clara, study, "A=B C=D"), upload(clara, study, "A!B"))
    (paths, bodies) = (
      ["{later}/accept", "{study}/retract"],
      [0, 1].map(at => retracting([(earlier, at)]).finish()),
    )
    keyed = [0, 1].map(at => clara.with_header("idempotency-key", "step-{at}"))

    replies = simulate(() => tasks.map_index(2, at => keyed[at].post(paths[at], bodies[at])))
    listed = clara.get("{study}/batches")
    retracted = json.decode<List<Int>>(listed.json_at("batches.0.retracted"))
    expect retracted.has(0) == (listed.text_at("batches.1.status") == "accepted")
    for at, reply in replies {
      if reply.end is :status(200) { expect retracted.has(at) }
    }

    for at in 0..2 { expect keyed[at].post(paths[at], bodies[at]).status() == 200 }
    expect clara.get(study).int_at("revision") == 3
    expect clara.get(earlier).json_at("batch.retracted") == "[0,1]"
  })
}

test "whatever fails, a retraction's record is kept just once while it's restored" with scenarios {
  set_time_limit(5m)
  with_server(() => {
    clara = log_in("clara")
    study = open_study(clara)
    batch = add_accepted(clara, study, "A=B C=D")
    named = [(batch, 0), (batch, 1)]
    mistake = retracting(named).put("reason", "Worn").finish()
    expect clara.post("{study}/retract", mistake).status() == 200
    (keyed, body) = (clara.with_header("idempotency-key", "restore"), restoring(named).finish())

    reply = simulate(() => keyed.post("{study}/restore", body))
    shown = clara.get(batch).json_at("judgments")
    is_done = clara.get(study).int_at("revision") == 3
    expect is_done or reply.end is not :status(200)
    expect shown.count("Worn") == 2 and shown.count("restored") == if is_done { 2 } else { 0 }

    expect keyed.post("{study}/restore", body).int_at("revision") == 3
    expect clara.get(batch).json_at("judgments").count("restored") == 2
  })
}

// The next two tests find each route by themselves, starting from these requests.
fn set_up_team(name: Str) -> Customer {
  clara = log_in("clara")
  (curator, joined) = (add_member(clara, "{name}c", "curator"), add_member(clara, "{name}r"))
  expect invite(clara, "{name}h", "head_curator").status() == 201
  researcher =
    as_user("{name}r").with_login(change_password(joined, "{name}r password", "a new password"))
  study = open_study(curator)
  paths =
    ["A=B X=Y Y=Z", "B=C", "A!C", "{name}=A/back"].map(text => upload(researcher, study, text))
  for path in paths[..2] { expect curator.post("{path}/accept", "\{}").status() == 200 }
  named = [(paths[0], 1), (paths[0], 2)]
  expect curator.post("{study}/retract", retracting(named).finish()).status() == 200
  expect curator.post("{study}/restore", restoring(named[1..]).finish()).status() == 200
  Customer {
    people: [clara, curator, researcher],
    refused: [
      (researcher, "/members/*"),
      (researcher, "POST /studies/:study/retract /studies/:study/restore"),
      (
        researcher,
        "POST /studies /studies/:study/batches/:batch/accept /studies/:study/batches/:batch/withdraw",
      ),
    ],
  }
}

test "strangers get nothing, and researchers can't use the curators' routes" with scenarios {
  set_time_limit(5m)
  access_test.run(with_server, set_up_team, [:shared("/*")])
}

test "no sequence of requests breaks a rule" (seed: request_search.Seed) with scenarios {
  set_time_limit(5m)
  request_search.run(with_server, seed, set_up_team)
}

test "when curators decide at once on one preview, just one gets through" with scenarios {
  with_server(() => {
    clara = log_in("clara")
    study = open_study(clara)
    paths = ["A=B", "C=D", "E=F"].map(text => upload(clara, study, text))
    statuses = simulate(only: [], () => tasks.map_index(3, at => {
      decision = if at == 0 { "withdraw" } else { "accept" }
      clara.post("{paths[at]}/{decision}", `{"revision":0}`).status()
    }))

    expect statuses.sorted() == [200, 409, 409]
    expect clara.get(study).int_at("revision") == 1
  })
}

test "a title has up to 200 characters" with scenarios {
  with_server(() => {
    (size, status) = each((200, 201), (201, 400))
    body = json.object().put("title", "Ö".repeat(size)).finish()
    expect log_in("clara").post("/studies", body).status() == status
  })
}

// Sends a title for a new study, and then for a new batch in `study`.
fn send_title(curator: TestClient, study: Str, title: Str) -> List<Reply> {
  field = `"title":` + json.quote(title)
  judgments = `"judgments":[{"a":"A","b":"B","side":"front","verdict":"same"}]`
  [
    curator.post("/studies", "\{{field}}"),
    curator.post("{study}/batches", "\{{field},{judgments}}"),
  ]
}

test "a title that's blank or has a control character is refused" with scenarios {
  with_server(() => {
    clara = log_in("clara")
    study = open_study(clara)
    blank = ["   ", "\u{200b}", "\u{a0}\u{feff} \u{3164}\u{3000}"]
    for title in blank[..] + ["\u{0}", "a\nb", "a\tb", "a\u{7f}", "a\u{85}b", "\u{9f}a"] {
      for refused in send_title(clara, study, title) {
        expect refused.status() == 400 and refused.text_at("error") == "bad_request"
        expect refused.text_at("field") == "title"
      }
    }

    expect clara.get("/studies").int_at("studies.size") == 1
    expect clara.get("{study}/batches").int_at("batches.size") == 0
  })
}

test "any other title is kept exactly as it was sent" with scenarios {
  with_server(() => {
    clara = log_in("clara")
    study = open_study(clara)
    for at, title in [" Tray 1 ", "RO\u{308}\u{200b}", "\u{200f}מגש", "a\u{2028}b", "~\u{a0}"] {
      expect send_title(clara, study, title).all(reply => reply.status() == 201)
      expect clara.get("/studies").text_at("studies.{at + 1}.title") == title
      expect clara.get("{study}/batches").text_at("batches.{at}.title") == title
    }
  })
}

test "the members come all at once, or in pages of any size" with scenarios {
  with_server(() => {
    clara = log_in("clara")
    for name in ["rita", "carl", "hedy"] { expect invite(clara, name, "curator").status() == 201 }
    whole = pages(clara, "/members", "members")
    expect whole.map(page => page.size) == [4]
    for limit in [1, 2, 3, 4, 5, Int.max_value()] {
      found = pages(clara, "/members?limit={limit}", "members")
      expect found.all(page => page.size <= limit)
        and listed_in(found, "id") == listed_in(whole, "id")
    }

    expect clara.get("/members?limit=0").status() == 400
    expect clara.get("/members?from=garbled").status() == 200
  })
}

// Previews and makes a decision, and expects both replies to have these lists of coins.
fn expect_coins(curator: TestClient, decision: Str, added: Str, removed: Str) {
  for path in ["{decision}/preview", "{decision}"] {
    reply = curator.post(path, "\{}")
    expect reply.json_at("changes.added_coins") == added
    expect reply.json_at("changes.removed_coins") == removed
  }
}

test "a decision names the coins that it brings in and takes out, so a slip shows" with scenarios {
  with_server(() => {
    clara = log_in("clara")
    study = open_study(clara)
    (first, slip) = (upload(clara, study, "RÖ-1=RÖ-2 RÖ-2=RÖ-3"), upload(clara, study, "RÖ-1!RÖ–3"))
    expect_coins(clara, "{first}/accept", added: `["RÖ-1","RÖ-2","RÖ-3"]`, removed: "[]")
    expect_coins(clara, "{slip}/accept", added: `["RÖ–3"]`, removed: "[]")
    expect_coins(clara, "{first}/withdraw", added: "[]", removed: `["RÖ-2","RÖ-3"]`)
    summary = clara.get(study)
    expect summary.int_at("counts.coins") == 2 and unjudged(summary, "counts") == (0, 2)

    (unwanted, mixed) = (upload(clara, study, "RÖ-1=X"), upload(clara, study, "Ö=a Z!9/back 10=Z"))
    expect_coins(clara, "{unwanted}/withdraw", added: "[]", removed: "[]")
    expect_coins(clara, "{mixed}/accept", added: `["10","9","Z","a","Ö"]`, removed: "[]")
  })
}

fn unjudged(reply: Reply, counts: Str) -> (Int, Int) {
  (reply.int_at("{counts}.unjudged_fronts"), reply.int_at("{counts}.unjudged_backs"))
}

test "a side is unjudged until an accepted judgment of either verdict names it" with scenarios {
  with_server(() => {
    clara = log_in("clara")
    path = "{upload(clara, open_study(clara), "A=B B!C C=D/back")}/accept/preview"
    whole = clara.post(path, "\{}")
    expect ["coins", "front_dies", "back_dies"].map(it => whole.int_at("changes.after.{it}"))
      == [4, 3, 3]

    (body, added, sides) = each(
      ("\{}", `["A","B","C","D"]`, (1, 2)),
      (`{"leave_out":[1]}`, `["A","B","C","D"]`, (2, 2)),
      (`{"leave_out":[2]}`, `["A","B","C"]`, (0, 3)),
    )

    preview = clara.post(path, body)
    expect preview.json_at("changes.added_coins") == added
    expect preview.json_at("changes.removed_coins") == "[]"
    expect unjudged(preview, "changes.before") == (0, 0)
    expect unjudged(preview, "changes.after") == sides
  })
}
