// Helpers for scenes, which run the real server on a simulated network, disk and clock.
import json
import server/scenarios { TestClient, anonymous, as_user }

pub const server_settings: List<Text> = ["CURATOR_NAME=clara", "CURATOR_PASSWORD=clara password"]

pub fn log_in(name: Str) -> TestClient {
  login = json.object().put("name", name).put("password", "{name} password").finish()
  as_user(name).with_login(anonymous().post("/login", login))
}

// Returns the new study's path.
pub fn open_study(curator: TestClient) -> Text {
  "/studies/{curator.post("/studies", `{"title":"Carnuntum"}`).text_at("id")}"
}
