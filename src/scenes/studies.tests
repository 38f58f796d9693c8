// Opening a study, and the titles of studies and batches.
import json
import server/scenarios { Reply, TestClient, anonymous, kill, start }
import ./cabinet { log_in, with_server, with_study }

test "a curator opens a study, which survives a crash" with scenarios {
  with_study((clara, study) => {
    expect clara.post("/studies", `{"title":""}`).status() == 400

    kill()
    start([])
    listed = clara.get("/studies")
    expect listed.int_at("studies.size") == 1
    expect "/studies/{listed.text_at("studies.0.id")}" == study
    expect anonymous().get("/studies").status() == 401
  })
}

test "a title has up to 200 characters" with scenarios {
  with_server(() => {
    (size, status) = each((200, 201), (201, 400))
    body = json.object().put("title", "Ö".repeat(size)).finish()
    expect log_in("clara").post("/studies", body).status() == status
  })
}

// Sends a title for a new study, and then for a new batch in `study`.
fn send_title(curator: TestClient, study: Str, title: Str) -> List<Reply> {
  field = `"title":` + json.quote(title)
  judgments = `"judgments":[{"a":"A","b":"B","side":"front","verdict":"same"}]`
  [
    curator.post("/studies", "\{{field}}"),
    curator.post("{study}/batches", "\{{field},{judgments}}"),
  ]
}

test "a title that's blank or has a control character is refused" with scenarios {
  with_study((clara, study) => {
    blank = ["   ", "\u{200b}", "\u{a0}\u{feff} \u{3164}\u{3000}"]
    for title in blank[..] + ["\u{0}", "a\nb", "a\tb", "a\u{7f}", "a\u{85}b", "\u{9f}a"] {
      for refused in send_title(clara, study, title) {
        expect refused.status() == 400 and refused.text_at("error") == "bad_request"
        expect refused.text_at("field") == "title"
      }
    }

    expect clara.get("/studies").int_at("studies.size") == 1
    expect clara.get("{study}/batches").int_at("batches.size") == 0
  })
}

test "any other title is kept exactly as it was sent" with scenarios {
  with_study((clara, study) => {
    for at, title in [" Tray 1 ", "RO\u{308}\u{200b}", "\u{200f}מגש", "a\u{2028}b", "~\u{a0}"] {
      expect send_title(clara, study, title).all(reply => reply.status() == 201)
      expect clara.get("/studies").text_at("studies.{at + 1}.title") == title
      expect clara.get("{study}/batches").text_at("batches.{at}.title") == title
    }
  })
}
