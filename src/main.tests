import server/scenarios { anonymous, kill, start }
import ./cabinet { log_in, open_study, server_settings }

fn with_server(scene: fn()) { scenarios.run(main, settings: server_settings, scene) }

test "a curator opens a study, which survives a crash" with scenarios {
  with_server(() => {
    clara = log_in("clara")
    study = open_study(clara)
    expect clara.post("/studies", `{"title":""}`).status() == 400

    kill()
    start([])
    listed = clara.get("/studies")
    expect listed.int_at("studies.size") == 1
    expect "/studies/{listed.text_at("studies.0.id")}" == study
    expect anonymous().get("/studies").status() == 401
  })
}
