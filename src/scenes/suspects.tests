// The suspects that come with contradictions.
import server/scenarios
import ./cabinet { add_accepted, suspects, upload, with_study }

test "suspects that tie go by upload, and a chain with another beside it has none" with scenarios {
  with_study((clara, study) => {
    p = upload(clara, study, "B=C A!C")
    scenarios.move_clock(each(0s, -24h))
    q = add_accepted(clara, study, "A=B")
    expect suspects(clara.post("{p}/accept/preview", "\{}"), [p, q]) == "P0 (1), Q0 (1)"

    _ = add_accepted(clara, study, "A=C")
    preview = clara.post("{p}/accept/preview", "\{}")
    expect preview.int_at("contradictions.total") == 1
    expect preview.json_at("contradictions.suspects") == "[]"
  })
}

test "only the 20 suspects that clear the most are listed" with scenarios {
  with_study((clara, study) => {
    p = upload(clara, study, List.filled_by(22, at => "{at}={at + 1}").join(" ") + " 0!22 21!22")
    expect suspects(clara.get("{study}/contradictions"), [p])
      == "P21 (2), " + List.filled_by(19, at => "P{at} (1)").join(", ")
  })
}
