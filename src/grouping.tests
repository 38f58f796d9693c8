test "groups come in the order of their first numbers" {
  expect by_key([0, 1, 3, 4], ["b", "a", "c", "b", "a"]) == [[0, 3], [1, 4]]
}
