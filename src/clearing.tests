import ./model { Drawn, judged }

test "a judgment clears the contradictions whose every chain takes it" {
  expect counts(judged("A=B B=C C=D A!C B!D A!D")) == [2, 3, 2, 0, 0, 0]
  expect counts(judged("A=B B=C B=A A!C")) == [0, 1, 0, 0]
  expect counts(judged("A=B B=C C=D D=A A!B")) == [0, 0, 0, 0, 0]
}

test "a judgment on the other side neither stands in for one, nor is cleared by it" {
  expect counts(judged("A=B A=B/back A!B B!A A!B/back A!C")) == [2, 1, 0, 0, 0, 0]
}

fn agrees_with_model(judgments: [Judgment]) {
  expect counts(judgments) == List.filled_by(judgments.size, at => model.clears(judgments, at))
}

test "each count is how far the model's total falls" (drawn: List<Drawn>) {
  agrees_with_model(model.judgments_of(drawn))
}

// Each coin is called the same as one or two of the last few, and different from any other.
test "and so it is in long dies, with branches and loops" (drawn: [(u8, u8); 16]) {
  var words = List<Text>()
  for coin, (links, denied) in drawn {
    words.push("{coin}={coin - 1 - Int(links) % 2} {coin}!{denied % 16}")
    if links % 5 == 1 { words.push("{coin - 3}={coin}") }
  }

  agrees_with_model(judged(words.join(" ")))
}
