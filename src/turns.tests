test "more memory lets more reads run at once, from one to four" {
  expect [64, 1_024, 2_048, 65_536].map(megabytes => max_reads(megabytes << 20)) == [1, 1, 3, 4]
  expect max_reads(none) == 4
}

test "reads and decisions wait for each other only when what's held leaves too little memory" {
  expect [0, 96].all(held => max_running(1 << 30, held << 20) == system.no_limit)
  expect [97, 320, 1_024].all(held => max_running(1 << 30, held << 20) == 1)
  expect [352, 353, 640].map(held => max_running(2 << 30, held << 20)) == [system.no_limit, 3, 2]
  expect max_running(none, 1 << 40) == system.no_limit
}
