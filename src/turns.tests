test "more memory lets more reads run at once, from one to four" {
  expect [64, 1_024, 2_048, 65_536].map(megabytes => max_reads(megabytes << 20)) == [1, 1, 3, 4]
  expect max_reads(none) == 4
}
