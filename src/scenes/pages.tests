// Lists that come in pages. test/history.py has the pages of a batch's earlier retractions.
import json
import server/scenarios { TestClient }
import ../model { judged }
import ./cabinet {
  add_accepted, id_of, invite, log_in, open_study, restoring, retract, suspects, try_restore,
  upload, with_server, with_study,
}
import ./comparison { check_study, ModelBatch }

// Follows a list's `next` to its end, and returns the items of each page.
fn pages(client: TestClient, path: Str, field: Str) -> List<List<json.RawJson>> {
  var found = List<List<json.RawJson>>(), query = ""
  loop {
    expect found.size < 5  // A list that ignored `from` would never end.
    reply = client.get("{path}{query}")
    found.push(json.decode<List<json.RawJson>>(reply.json_at(field)))
    if not reply.contains(`"next"`) { return found }
    query = "{if path.has('?') { "&" } else { "?" }}from={reply.text_at("next").percent_encode()}"
  }
}

// One text field of every item on these pages.
fn listed_in(all: [List<json.RawJson>], field: Str) -> List<Text> {
  all.flat_map(page => page.map(item => item.decode<json.Tree>().at(field).text()))
}

test "the pages of studies and of batches reach each one, oldest first" with scenarios {
  with_server(() => {
    clara = log_in("clara")
    studies = List.filled_by(101, _ => open_study(clara))
    batches = List.filled_by(101, _ => upload(clara, studies[0], "A=B"))
    _ = upload(clara, studies[1], "A=B")

    (paths, field) = each((studies, "studies"), (batches, "batches"))
    found = pages(clara, paths[0].cut_last('/').0, field)
    expect found.map(page => page.size) == [100, 1]
    expect listed_in(found, "id") == paths.map(path => id_of(path))
  })
}

test "the members come all at once, or in pages of any size" with scenarios {
  with_server(() => {
    clara = log_in("clara")
    for name in ["rita", "carl", "hedy"] { expect invite(clara, name, "curator").status() == 201 }
    whole = pages(clara, "/members", "members")
    expect whole.map(page => page.size) == [4]
    for limit in [1, 2, 3, 4, 5, Int.max_value()] {
      found = pages(clara, "/members?limit={limit}", "members")
      expect found.all(page => page.size <= limit)
        and listed_in(found, "id") == listed_in(whole, "id")
    }

    expect clara.get("/members?limit=0").status() == 400
    expect clara.get("/members?from=garbled").status() == 200
  })
}

test "the pages of dies and of chains reach each one, in the order of their coins" with scenarios {
  with_study((clara, study) => {
    coins = List.filled_by(1_002, number => number.zero_pad(4))
    batch = upload(clara, study, coins.chunks(2).map(pair => pair.join("!")).reversed().join(" "))
    added = clara.post("{batch}/accept", "\{}").json_at("changes.added_chains")

    for side in ["front", "back"] {
      dies = pages(clara, "{study}/dies/{side}", "dies")
      expect dies.map(page => page.size) == [1_000, 2] and listed_in(dies, "name") == coins
    }

    chains = pages(clara, "{study}/chains", "chains")
    expect chains.map(page => page.size) == [1_000, 2]
    expect json.encode(chains[0] + chains[1]) == added
  })
}

test "the pages of a study's contradictions reach each one" with scenarios {
  with_study((clara, study) => {
    text = "A=B " + "A!B ".repeat(101)
    batch = ModelBatch { path: upload(clara, study, text), judgments: judged(text) }
    check_study(clara, study, [batch], 0)
    expect clara.get("{study}/contradictions?from=50").int_at("contradictions.next") == 100
  })
}

test "a reader can tell that an upload has shifted the pages of contradictions" with scenarios {
  with_study((clara, study) => {
    other = open_study(clara)
    denial = upload(clara, study, "X!Y")
    _ = upload(clara, study, "A=B " + "A!B ".repeat(60))
    _ = upload(clara, other, "X=Y")
    first = clara.get("{study}/contradictions")
    expect first.int_at("uploads") == 2

    _ = upload(clara, study, "X=Y")
    second = clara.get("{study}/contradictions?from=50")
    expect second.json_at("contradictions.items.0") == first.json_at("contradictions.items.49")
    expect second.int_at("uploads") == 3
    expect clara.get("{study}/contradictions").text_at("contradictions.items.0.judgment.a") == "X"

    // An upload changes nothing that's accepted, so it leaves a curator's preview good.
    expect second.int_at("revision") == 0
    expect clara.post("{denial}/accept", `{"revision":0}`).status() == 200
  })
}

test "a preview pages through contradictions that don't fit in one reply" with scenarios {
  with_study((clara, study) => {
    batch = upload(clara, study, "A=B " + "A!B ".repeat(51))
    first = clara.post("{batch}/accept/preview", "\{}")
    expect first.json_at("contradictions")
      == clara.post("{batch}/accept", "\{}").json_at("contradictions")
    expect first.int_at("contradictions.total") == 51 and first.int_at("contradictions.next") == 50

    last = clara.post("{batch}/accept/preview?from=50", "\{}")
    expect last.int_at("contradictions.items.0.judgment.index") == 51
    expect not last.contains(`"next"`) and not last.contains(`"changes"`)
  })
}

test "a restoration's preview pages through its contradictions" with scenarios {
  with_study((clara, study) => {
    p = add_accepted(clara, study, "A=B")
    retract(clara, study, [(p, 0)])
    _ = add_accepted(clara, study, "A!B ".repeat(51))
    expect try_restore(clara, study, [(p, 0)]).int_at("contradictions.next") == 50
    rest = clara.post("{study}/restore/preview?from=50", restoring([(p, 0), (p, 0)]).finish())
    expect rest.int_at("contradictions.items.size") == 1
    expect rest.int_at("contradictions.items.0.judgment.index") == 50
    expect suspects(rest, [p]) == "P0 (51)"
  })
}
