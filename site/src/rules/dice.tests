test "each face comes up about equally often" {
  var dice = Dice(1), counts = [0; 6]
  for _ in 0..6000 { counts[dice.between(1, 6) - 1] += 1 }
  expect counts.all(count => 900 < count < 1100)
}

test "a seed repeats its numbers, and its neighbor doesn't" (seed: i32) {
  var first = Dice(seed), again = Dice(seed), neighbor = Dice(Int(seed) + 1)
  roll = first.between(0, 1_000_000_000)
  expect again.between(0, 1_000_000_000) == roll
  expect neighbor.between(0, 1_000_000_000) != roll
}
