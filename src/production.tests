import ./model { Drawn, judged }

test "a shared back die links two front dies into one chain" {
  judgments = judged("A=B A=B/back B=C/back C=D D!E")
  found = chains(judgments)
  expect counts(judgments, found) == Counts {
    coins: 5,
    front_dies: 3,
    back_dies: 3,
    pairings: 4,
    chains: 2,
    unjudged_fronts: 0,
    unjudged_backs: 2,
  }

  expect found[0] == Chain {
    front_dies: 2,
    back_dies: 2,
    pairings: [
      Pairing { front: "A", back: "A", coins: ["A", "B"] },
      Pairing { front: "C", back: "A", coins: ["C"] },
      Pairing { front: "C", back: "D", coins: ["D"] },
    ],
  }
}

test "only the chains that differ are among the changes" {
  merged = changes(judged("A=B C=D X=Y"), judged("A=B C=D X=Y B=C/back"))
  expect merged.removed_chains == chains(judged("A=B C=D"))
  expect merged.added_chains == chains(judged("A=B C=D B=C/back"))

  repeated = changes(judged("A=B B=C"), judged("C=A B=C A=B"))
  expect repeated.removed_chains.is_empty() and repeated.added_chains.is_empty()
}

test "chains, counts and changes agree with the model" (kept: List<Drawn>, added: List<Drawn>) {
  (fewer, more) = (model.judgments_of(kept), model.judgments_of(kept + added))
  expect chains(more) == model.chains(more)
  expect changes(fewer, more) == model.changes(fewer, more)
  expect changes(more, fewer) == model.changes(more, fewer)
}
