// A study's dies, chains and contradictions.
import json
import server/scenarios
import ../model { Cited, Shown }
import ./cabinet { add_member, id_of, open_study, upload, with_study }

test "a study shows the dies and chains of what's accepted, and nothing else" with scenarios {
  with_study((clara, study) => {
    (rita, other) = (add_member(clara, "rita"), open_study(clara))
    batch = upload(rita, study, "C=A B=C/back D!A")
    _ = upload(rita, study, "A=B")
    accepted = clara.post("{batch}/accept", "\{}")

    expect rita.get(study).json_at("counts") == accepted.json_at("changes.after")
    expect rita.get("{study}/chains").json_at("chains") == accepted.json_at("changes.added_chains")
    expect rita.get("{study}/dies/front").json_at("dies.0") == `{"name":"A","coins":["A","C"]}`
    expect rita.get("{study}/dies/back?from=1").json_at("dies.0")
      == `{"name":"B","coins":["B","C"]}`
    for part in ["", "/chains", "/dies/front", "/dies/back", "/contradictions"] {
      expect rita.get("{study}{part}").int_at("revision") == 1
      expect rita.get("{other}{part}").int_at("revision") == 0
    }

    expect rita.get("{study}/dies/edge").status() == 404
    expect rita.get(other).int_at("counts.coins") == 0
    for part in ["", "/chains", "/dies/front", "/contradictions", "/batches"] {
      expect rita.get("/studies/none{part}").status() == 404
    }
  })
}

test "two pending batches show their contradiction until one is turned down" with scenarios {
  with_study((clara, study) => {
    (first, _) = (upload(clara, study, "A=B B=C"), upload(clara, study, "C!A"))
    expect clara.get("{study}/contradictions").int_at("contradictions.items.0.chain.size") == 2
    expect clara.post("{first}/withdraw", "\{}").int_at("changes.removed_chains.size") == 0
    settled = clara.get("{study}/contradictions")
    expect settled.int_at("contradictions.total") == 0 and settled.int_at("revision") == 1
  })
}

test "a contradiction cites each judgment as it was uploaded" with scenarios {
  with_study((clara, study) => {
    first = upload(clara, study, "A=C/back A=C B=A/back")
    second = upload(clara, study, "B=C/back A!C/back")
    expect clara.post("{first}/accept", `{"leave_out":[0]}`).status() == 200

    (one, two) = (id_of(first), id_of(second))
    expected = Shown {
      judgment: Cited { batch: two, index: 1, a: "A", b: "C", side: :back, verdict: :different },
      chain: [
        Cited { batch: one, index: 2, a: "B", b: "A", side: :back, verdict: :same },
        Cited { batch: two, index: 0, a: "B", b: "C", side: :back, verdict: :same },
      ],
    }

    replies = [
      clara.get("{study}/contradictions"),
      clara.post("{second}/accept/preview", "\{}"),
      clara.post("{second}/accept", "\{}"),
    ]

    for reply in replies {
      expect reply.json_at("contradictions.items") == json.encode([expected])
    }
  })
}
