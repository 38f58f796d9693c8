// Helpers for scenes, which run the real server on a simulated network, disk and clock.
import json
import server/scenarios { Reply, TestClient, anonymous, as_user }
import ../judgments { Judgment }
import ../main
import ../model { judged, Suspect }

const server_settings: List<Text> = ["CURATOR_NAME=clara", "CURATOR_PASSWORD=clara password"]

// Runs a scene on a new server, whose chief is Clara.
pub fn with_server(scene: fn()) { scenarios.run(main.main, settings: server_settings, scene) }

// Runs a scene with Clara logged in, and a new study.
pub fn with_study(scene: fn(TestClient, Text)) {
  with_server(() => {
    clara = log_in("clara")
    scene(clara, open_study(clara))
  })
}

pub fn restart_with(name: Str) {
  scenarios.start(["CURATOR_NAME={name}", "CURATOR_PASSWORD={name} password"])
}

pub fn try_log_in(name: Str) -> Reply {
  login = json.object().put("name", name).put("password", "{name} password").finish()
  anonymous().post("/login", login)
}

pub fn log_in(name: Str) -> TestClient { as_user(name).with_login(try_log_in(name)) }

// Returns the new study's path.
pub fn open_study(curator: TestClient) -> Text {
  "/studies/{curator.post("/studies", `{"title":"Carnuntum"}`).text_at("id")}"
}

pub fn invite(curator: TestClient, name: Str, role: Str) -> Reply {
  curator.post("/members", json.object().put("name", name).put("role", role).finish())
}

pub fn join(invitation: Reply, name: Str) -> Reply {
  form = json.object().put("code", invitation.text_at("code")).put("password", "{name} password")
  anonymous().post("/join", form.finish())
}

pub fn add_member(curator: TestClient, name: Str, role: Str = "researcher") -> TestClient {
  expect join(invite(curator, name, role), name).status() == 204
  log_in(name)
}

pub fn change_password(member: TestClient, current: Str, wanted: Str) -> Reply {
  member.post(
    "/password",
    json.object().put("password", current).put("new_password", wanted).finish(),
  )
}

pub data Listed is json.Json { id: Text, name: Text, role: Int, invited_by: Text? }

pub fn listed_member(curator: TestClient, name: Str) -> Listed {
  listed = json.decode<List<Listed>>(curator.get("/members").json_at("members"))
  listed.first_where(member => member.name == name) else panic("no member has that name")
}

pub fn member_path(curator: TestClient, name: Str) -> Text {
  "/members/{listed_member(curator, name).id}"
}

data SentJudgment { a: Text, b: Text, side: Text, verdict: Text }
data SentBatch is json.Json { title: Text, judgments: List<SentJudgment> }

pub fn try_upload(client: TestClient, study: Str, judgments: [Judgment]) -> Reply {
  sent = judgments.map(it => SentJudgment {
    a: it.a,
    b: it.b,
    side: it.side.name,
    verdict: it.verdict.name,
  })

  client.post("{study}/batches", json.encode(SentBatch { title: "Tray 1", judgments: sent }))
}

// Takes judgments as `model.judged` reads them, and returns the new batch's path.
pub fn upload(client: TestClient, study: Str, text: Str) -> Text {
  "{study}/batches/{try_upload(client, study, judged(text)).text_at("id")}"
}

pub fn id_of(path: Str) -> Text { path.cut_last('/').1 else panic("a path has a slash") }

// Uploads a batch and accepts all of it.
pub fn add_accepted(curator: TestClient, study: Str, text: Str) -> Text {
  batch = upload(curator, study, text)
  expect curator.post("{batch}/accept", "\{}").status() == 200
  batch
}

data SentName is json.Json { batch: Text, index: Int }

// These begin a body that lists some judgments, each given by its batch's path and its index.
pub fn retracting(named: [(Text, Int)]) -> json.Writer { listing("retract", named) }
pub fn restoring(named: [(Text, Int)]) -> json.Writer { listing("restore", named) }

fn listing(field: Str, named: [(Text, Int)]) -> json.Writer {
  json.object().put(field, named.map(((path, index)) => SentName { batch: id_of(path), index }))
}

// Retracts these judgments, and expects that to go through.
pub fn retract(curator: TestClient, study: Str, named: [(Text, Int)]) {
  expect curator.post("{study}/retract", retracting(named).finish()).status() == 200
}

pub fn try_restore(curator: TestClient, study: Str, named: [(Text, Int)]) -> Reply {
  curator.post("{study}/restore", restoring(named).finish())
}

// A refusal's status and code, and its field if it's a 400.
pub fn refusal(reply: Reply) -> Text {
  field = if reply.status() == 400 { " {reply.text_at("field")}" } else { "" }
  "{reply.status()} {reply.text_at("error")}{field}"
}

// A reply's suspects, as in "P1 (3), Q0 (2)", where P, Q and R are the given batches.
pub fn suspects(reply: Reply, batches: [Text]) -> Text {
  json.decode<List<Suspect>>(reply.json_at("contradictions.suspects"))
    .map(it => "{label(it.judgment, batches)} ({it.clears})")
    .join(", ")
}

// The "different" judgment of each of a reply's contradictions, labeled in the same way.
pub fn denials(reply: Reply, batches: [Text]) -> Text {
  json.decode<List<model.Shown>>(reply.json_at("contradictions.items"))
    .map(it => label(it.judgment, batches))
    .join(", ")
}

pub fn first_chain(reply: Reply, batches: [Text]) -> Text {
  json.decode<model.Shown>(reply.json_at("contradictions.items.0")).chain
    .map(it => label(it, batches))
    .join(", ")
}

fn label(cited: model.Cited, batches: [Text]) -> Text {
  at = batches.find_where(path => id_of(path) == cited.batch) else panic("it's in another batch")
  "{["P", "Q", "R"][at]}{cited.index}"
}
