fn after_seconds(start: Tolerance, seconds: u8, is_practicing: Bool) -> Tolerance {
  var tolerance = start
  for _ in 0..Int(seconds) * 10 { tolerance = tolerance.after_tick(is_practicing) }
  tolerance
}

test "a trade takes over a minute to master, and longer to forget" {
  novice = Tolerance(9000)
  expect after_seconds(novice, 60, true).level == 2400

  master = after_seconds(novice, 80, true)
  expect master.level == keenest
  expect after_seconds(master, 80, false).level == 6800
  expect after_seconds(master, 200, false).level == 9000
}
