import ./model { Drawn, judged, Specimen }

test "coins share a die through other coins, on that side alone" {
  dies = Dies.of(judged("C=B B=A C!D C=D/back"))
  expect dies.coins == ["A", "B", "C", "D"]
  expect dies.fronts == [0, 0, 0, 3] and dies.backs == [0, 1, 2, 2]
  expect dies.share(:front, "A", "C") and not dies.share(:back, "A", "C")
}

test "a coin that no judgment names shares a die only with itself" {
  dies = Dies.of(judged("A=B"))
  expect dies.share(:front, "X", "X")
  expect not dies.share(:front, "X", "A") and not dies.share(:front, "A", "X")
}

test "coins share a die just where the model connects them" (drawn: List<Drawn>, side: Side) {
  judgments = model.judgments_of(drawn)
  dies = Dies.of(judgments)
  expect dies.coins == model.coins_in(judgments)
  for a in Specimen.all {
    for b in Specimen.all {
      is_connected = model.distance(judgments, [side], a.name, b.name) is not none
      expect dies.share(side, a.name, b.name) == is_connected
    }
  }
}

test "the listed groups are the model's" (drawn: List<Drawn>, side: Side) {
  judgments = model.judgments_of(drawn)
  expect groups(judgments, side) == model.dies(judgments, side).map(die => die.coins)
}
