// Helpers for scenes, which run the real server on a simulated network, disk and clock.
import json
import server/scenarios { Reply, TestClient, anonymous, as_user }

pub const server_settings: List<Text> = ["CURATOR_NAME=clara", "CURATOR_PASSWORD=clara password"]

pub fn log_in(name: Str) -> TestClient {
  login = json.object().put("name", name).put("password", "{name} password").finish()
  as_user(name).with_login(anonymous().post("/login", login))
}

// Returns the new study's path.
pub fn open_study(curator: TestClient) -> Text {
  "/studies/{curator.post("/studies", `{"title":"Carnuntum"}`).text_at("id")}"
}

pub fn invite(curator: TestClient, name: Str, role: Str) -> Reply {
  curator.post("/members", json.object().put("name", name).put("role", role).finish())
}

pub fn join(invitation: Reply, name: Str) -> Reply {
  form = json.object().put("code", invitation.text_at("code")).put("password", "{name} password")
  anonymous().post("/join", form.finish())
}

pub fn add_member(curator: TestClient, name: Str, role: Str = "researcher") -> TestClient {
  expect join(invite(curator, name, role), name).status() == 204
  log_in(name)
}
