test "each saved value is kept for twice as long as the one before" {
  var saved: List<Int> = [0]
  for step in 1..100 {
    if should_save(step, saved[saved.size - 1]) { saved.push(step) }
  }

  expect saved == [0, 1, 3, 7, 15, 31, 63]
}
