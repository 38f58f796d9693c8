// Parameters in the URL of a decision or a preview.
import json
import server/scenarios { anonymous }
import ./cabinet {
  add_accepted, add_member, id_of, refusal, restoring, retract, retracting, upload, with_study,
}

test "an option in a decision's URL is refused, and nothing is saved" with scenarios {
  with_study((clara, study) => {
    p = upload(clara, study, "A=B B=C")
    for (name, value) in [("leave_out", 1), ("revision", 0), ("from", 0), ("x", 1)] {
      expect refusal(clara.post("{p}/accept?{name}={value}", "\{}")) == "400 bad_request {name}"
    }

    expect refusal(clara.post("{p}/accept/preview?leave_out=1", "\{}"))
      == "400 bad_request leave_out"
    expect clara.post("{p}/accept/preview?from=0", "\{}").status() == 200
    expect clara.get(p).text_at("batch.status") == "pending"
    expect clara.get(study).int_at("revision") == 0
    expect clara.post("{p}/accept", `{"leave_out":[1]}`).json_at("changes.added_coins")
      == `["A","B"]`

    (retraction, restoration) = (retracting([(p, 0)]).finish(), restoring([(p, 0)]).finish())
    refused = "400 bad_request revision"
    expect refusal(clara.post("{p}/withdraw?revision=1", "\{}")) == refused
    expect refusal(clara.post("{study}/retract?revision=1", retraction)) == refused
    expect clara.get(study).int_at("revision") == 1

    expect clara.post("{study}/retract", retraction).status() == 200
    expect refusal(clara.post("{study}/restore?revision=2", restoration)) == refused
    expect clara.get(study).int_at("revision") == 2
  })
}

// A parameter with no name, as in `?=1`, has none to put in `field`.
const nameless_refusal = `{"error":"bad_request","message":"isn't taken in this URL"}`

type ShortText = Text where it.size <= 20
type Parameter = from | revision | other(ShortText)
type Parameters = List<Parameter> where 1 <= it.size <= 3

fn name_of(parameter: Parameter) -> Text {
  match parameter {
    :from => "from"
    :revision => "revision"
    :other(name) => name
  }
}

// This asks the server for its routes, so it also covers a kind of decision that's added later.
fn decision_paths(study: Str, batch: Str) -> List<Text> {
  scenarios.served_routes()
    .filter(((method, path)) => method != "GET" and path.starts_with("/studies/:study/"))
    .filter(((_, path)) => path != "/studies/:study/batches")
    .map(((_, path)) => path.replace(":study", id_of(study)).replace(":batch", id_of(batch)))
}

test "no decision takes a parameter, and a preview takes only `from`" (parameters: Parameters)
    with scenarios {
  set_time_limit(5m)
  with_study((clara, study) => {
    paths = decision_paths(study, upload(clara, study, "A=B"))
    expect paths.size >= 8
    names = parameters.map(it => name_of(it))
    query = names.map(name => "{name.percent_encode()}=0").join("&")
    for path in paths {
      unknown =
        names.first_where(name => name != "from" or not path.ends_with("/preview")) else continue
      reply = clara.post("{path}?{query}", "\{}")
      if unknown.is_empty() {
        expect reply.status() == 400 and reply.body == nameless_refusal
      } else {
        expect refusal(reply) == "400 bad_request {unknown}"
      }
    }

    expect clara.get(study).int_at("revision") == 0
  })
}

test "a parameter is refused after the caller is checked, and before anything is looked up"
    with scenarios {
  with_study((clara, study) => {
    rita = add_member(clara, "rita")
    for path in decision_paths(study, "/missing") + decision_paths("/missing", "/missing") {
      expect anonymous().post("{path}?x", "\{}").status() == 401
      expect rita.post("{path}?x", "\{}").status()
        == if path.ends_with("/preview") { 400 } else { 403 }
      expect refusal(clara.post("{path}?x", "\{}")) == "400 bad_request x"
      expect clara.post("{path}?=1", "\{}").body == nameless_refusal
      for nothing in ["?", "?&"] {
        expect clara.post("{path}{nothing}", "\{}").body == clara.post(path, "\{}").body
      }
    }
  })
}

test "only a preview that can have contradictions reads its `from`" with scenarios {
  with_study((clara, study) => {
    p = add_accepted(clara, study, "A=B B=C")
    retract(clara, study, [(p, 1)])
    q = upload(clara, study, "C=D")
    previews = [
      ("{q}/accept/preview", json.object().finish(), true),
      ("{study}/restore/preview", restoring([(p, 1)]).finish(), true),
      ("{p}/withdraw/preview", json.object().finish(), false),
      ("{study}/retract/preview", retracting([(p, 0)]).finish(), false),
    ]

    for (path, body, reads_from) in previews {
      plain = clara.post(path, body)
      expect plain.status() == 200
      for from in ["abc", "-1", "7"] {
        reply = clara.post("{path}?from={from}", body)
        if reads_from and from != "7" {
          expect reply.status() == 400 and reply.text_at("field") == "from"
        } else {
          expect reply.status() == 200 and reply.body == plain.body
        }
      }
    }
  })
}
