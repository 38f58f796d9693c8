test "names that look alike are one coin" {
  typed = each("RÖ 12", " RÖ  12\t", "RO\u{308} 12", "\u{feff}RÖ\u{a0}12", "RO\u{200b}\u{308} 12")
  expect coin_named(typed) == "RÖ 12"
}

test "a name has 1 to 64 bytes of printable text" {
  expect coin_named("x".repeat(64)) is not none
  expect coin_named(each("", " ", "\u{200b}", "a\u{7}", "x".repeat(65))) is none
}

test "a coin's name names that coin" (typed: Text) {
  if coin_named(typed) is some(coin) { expect coin_named(coin) == coin }
}
