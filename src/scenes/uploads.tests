// Uploading a batch, and waiting for a turn to do so.
import server/scenarios
import ../model { judged }
import ./cabinet { add_member, open_study, refusal, try_log_in, try_upload, upload, with_study }

test "an uploaded batch reads back, in its own study alone" with scenarios {
  with_study((clara, study) => {
    (rita, other) = (add_member(clara, "rita"), open_study(clara))
    batch = upload(rita, study, "A=B RO\u{308}!A/back")

    shown = clara.get(batch)
    expect shown.text_at("batch.uploaded.by") == "rita" and shown.int_at("batch.size") == 2
    expect shown.json_at("judgments.1")
      == `{"index":1,"a":"RÖ","b":"A","side":"back","verdict":"different"}`
    expect rita.get("{study}/batches").json_at("batches.0") == shown.json_at("batch")
    expect rita.get("{other}/batches").int_at("batches.size") == 0
    expect rita.get(batch.replace(study, other)).status() == 404
  })
}

test "a bad upload is refused whole, and says where it's wrong" with scenarios {
  with_study((clara, study) => {
    refused = try_upload(clara, study, judged("A=B Ö!O\u{308}"))
    expect refused.status() == 400 and refused.text_at("field") == "judgments[1].b"
    expect try_upload(clara, study, judged("\u{7}=B")).text_at("field") == "judgments[0].a"
    expect try_upload(clara, study, []).status() == 400
    expect try_upload(clara, "/studies/none", judged("A=B")).status() == 404
    expect clara.get("{study}/batches").int_at("batches.size") == 0
  })
}

// Sends the head of an upload from Rita, and none of its body. `framing` is the header that says
// how long that is.
fn stall_upload(connection: Str, study: Str, framing: Str) {
  head = [
    "POST {study}/batches HTTP/1.1",
    "host: localhost",
    "authorization: Bearer {try_log_in("rita").text_at("token")}",
    "content-type: application/json",
    "{framing}",
    "",
    "",
  ].join("\r\n")

  _ = scenarios.write(connection, head, 1s)
}

test "a member whose uploads stall keeps only their own others waiting" with scenarios {
  with_study((clara, study) => {
    rita = add_member(clara, "rita")
    for connection in ["one", "two"] {
      stall_upload(connection, study, "content-length: {8 << 20}")
    }

    expect try_upload(clara.with_timeout(1s), study, judged("A=B")).status() == 201
    expect refusal(try_upload(rita.with_timeout(1m), study, judged("A=B"))) == "429 busy"

    scenarios.close("one")
    expect try_upload(rita, study, judged("A=B")).status() == 201
    expect clara.get("{study}/batches").int_at("batches.size") == 2
  })
}

test "an upload that doesn't give its length takes all of its sender's share" with scenarios {
  with_study((clara, study) => {
    rita = add_member(clara, "rita")
    stall_upload("chunked", study, "transfer-encoding: chunked")
    expect try_upload(clara.with_timeout(1s), study, judged("A=B")).status() == 201

    began = Clock.now()
    expect refusal(try_upload(rita.with_timeout(1m), study, judged("A=B"))) == "429 busy"
    expect 20s <= Clock.now() - began < 21s

    scenarios.close("chunked")
    expect try_upload(rita, study, judged("A=B")).status() == 201
  })
}
