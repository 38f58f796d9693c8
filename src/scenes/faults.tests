// Decisions and uploads through crashes, a bad disk and lost replies.
import json
import tasks
import server/scenarios { Reply, TestClient }
import ../model { judged }
import ./cabinet { add_accepted, restoring, retracting, try_upload, upload, with_study }

fn keyed_step(curator: TestClient, at: Int, study: Str, earlier: Str, later: Str) -> Reply {
  keyed = curator.with_header("idempotency-key", "step-{at}")
  match at {
    0 => keyed.post("{earlier}/withdraw", "\{}")
    1 => keyed.post("{later}/accept", "\{}")
    else => try_upload(keyed, study, judged("E=F"))
  }
}

test "whatever fails, an acknowledged step is kept, and a retry doesn't take it twice"
    with scenarios {
  set_time_limit(5m)
  with_study((clara, study) => {
    (earlier, later) = (add_accepted(clara, study, "A=B"), upload(clara, study, "C=D"))

    replies = simulate(() => tasks.map_index(3, at => keyed_step(clara, at, study, earlier, later)))
    listed = clara.get("{study}/batches")
    if replies[0].end is :status(200) { expect listed.text_at("batches.0.status") == "withdrawn" }
    if replies[1].end is :status(200) { expect listed.text_at("batches.1.status") == "accepted" }
    if replies[2].end is :status(201) { expect listed.int_at("batches.size") == 3 }

    retries = tasks.map_index(3, at => keyed_step(clara, at, study, earlier, later).status())
    expect retries == [200, 200, 201]
    expect clara.get("{study}/batches").int_at("batches.size") == 3
    expect clara.get(study).int_at("revision") == 3
    expect clara.get("{study}/dies/front").json_at("dies") == `[{"name":"C","coins":["C","D"]}]`
  })
}

test "whatever fails, an acceptance and its retraction are saved together or not at all"
    with scenarios {
  set_time_limit(5m)
  with_study((clara, study) => {
    (earlier, later) = (add_accepted(clara, study, "A=B C=D"), upload(clara, study, "A!B"))
    (paths, bodies) = (
      ["{later}/accept", "{study}/retract"],
      [0, 1].map(at => retracting([(earlier, at)]).finish()),
    )
    keyed = [0, 1].map(at => clara.with_header("idempotency-key", "step-{at}"))

    replies = simulate(() => tasks.map_index(2, at => keyed[at].post(paths[at], bodies[at])))
    listed = clara.get("{study}/batches")
    retracted = json.decode<List<Int>>(listed.json_at("batches.0.retracted"))
    expect retracted.has(0) == (listed.text_at("batches.1.status") == "accepted")
    for at, reply in replies {
      if reply.end is :status(200) { expect retracted.has(at) }
    }

    for at in 0..2 { expect keyed[at].post(paths[at], bodies[at]).status() == 200 }
    expect clara.get(study).int_at("revision") == 3
    expect clara.get(earlier).json_at("batch.retracted") == "[0,1]"
  })
}

test "whatever fails, a retraction's record is kept just once while it's restored" with scenarios {
  set_time_limit(5m)
  with_study((clara, study) => {
    batch = add_accepted(clara, study, "A=B C=D")
    named = [(batch, 0), (batch, 1)]
    mistake = retracting(named).put("reason", "Worn").finish()
    expect clara.post("{study}/retract", mistake).status() == 200
    (keyed, body) = (clara.with_header("idempotency-key", "restore"), restoring(named).finish())

    reply = simulate(() => keyed.post("{study}/restore", body))
    shown = clara.get(batch).json_at("judgments")
    is_done = clara.get(study).int_at("revision") == 3
    expect is_done or reply.end is not :status(200)
    expect shown.count("Worn") == 2 and shown.count("restored") == if is_done { 2 } else { 0 }

    expect keyed.post("{study}/restore", body).int_at("revision") == 3
    expect clara.get(batch).json_at("judgments").count("restored") == 2
  })
}
