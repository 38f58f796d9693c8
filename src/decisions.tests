import server/scenarios
import ./cabinet { refusal, restoring, retracting, upload, with_study }

test "an option in a decision's URL is refused, and nothing is saved" with scenarios {
  with_study((clara, study) => {
    p = upload(clara, study, "A=B B=C")
    for (name, value) in [("leave_out", 1), ("revision", 0), ("from", 0), ("x", 1)] {
      expect refusal(clara.post("{p}/accept?{name}={value}", "\{}")) == "400 bad_request {name}"
    }

    expect refusal(clara.post("{p}/accept/preview?leave_out=1", "\{}"))
      == "400 bad_request leave_out"
    expect clara.post("{p}/accept/preview?from=0", "\{}").status() == 200
    expect clara.get(p).text_at("batch.status") == "pending"
    expect clara.get(study).int_at("revision") == 0
    expect clara.post("{p}/accept", `{"leave_out":[1]}`).json_at("changes.added_coins")
      == `["A","B"]`

    (retraction, restoration) = (retracting([(p, 0)]).finish(), restoring([(p, 0)]).finish())
    refused = "400 bad_request revision"
    expect refusal(clara.post("{p}/withdraw?revision=1", "\{}")) == refused
    expect refusal(clara.post("{study}/retract?revision=1", retraction)) == refused
    expect clara.get(study).int_at("revision") == 1

    expect clara.post("{study}/retract", retraction).status() == 200
    expect refusal(clara.post("{study}/restore?revision=2", restoration)) == refused
    expect clara.get(study).int_at("revision") == 2
  })
}
