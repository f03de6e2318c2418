const quick = Genes { memory: 20, closing_time: 5, hairs: [80, 80, 80], blush: 100 }
const slow = Genes { memory: 120, closing_time: 50, hairs: [10, 10, 10], blush: 0 }

expect quick.snap_cost() == 12 and slow.snap_cost() == 3
expect Genes { ..quick, closing_time: 15 }.snap_cost() == 6

test "seedlings take after both parents, and mix their traits" {
  var dice = Dice(7)
  seedlings = List.filled_by(400, _ => cross(quick, slow, edit dice))
  expect 160 < seedlings.count(child => child.memory < 50) < 240
  expect 70 < seedlings.count(child => child.memory < 50 and child.closing_time > 20) < 130
  expect 70 < seedlings.count(child => child.hairs[0] < 45 and child.hairs[2] > 45) < 130
}

test "a trait can drift past both parents, in either direction" {
  var dice = Dice(7)
  seedlings = List.filled_by(100, _ => cross(quick, quick, edit dice))
  expect seedlings.any(child => child.memory < 16) and seedlings.any(child => child.memory > 24)
}
