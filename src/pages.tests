test "a page says where the next begins, until the last" {
  expect cut([1, 2, 3, 4], 0, 2) == ([1, 2], 2)
  expect cut([1, 2, 3, 4], 2, 2) == ([3, 4], none)
  expect cut([1, 2, 3, 4], each(4, 99), 2) == ([], none)
}
