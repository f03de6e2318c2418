const fly_catcher = Genes { memory: 19, closing_time: 6, hairs: [55, 59, 50], blush: 0 }
const beetle_catcher = Genes { memory: 90, closing_time: 18, hairs: [14, 14, 14], blush: 0 }
const gullible = Genes { memory: 150, closing_time: 50, hairs: [66, 66, 66], blush: 0 }

test "a specialist catches its own prey, and not the other's" {
  expect catch_rate(fly_catcher, :fly) > 90 and catch_rate(fly_catcher, :beetle) == 0
  expect catch_rate(beetle_catcher, :beetle) > 90 and catch_rate(beetle_catcher, :fly) == 0
}

test "a short memory or deep hairs see through rain, and a plant with neither is fooled" {
  // A shower has about eight drops, and a third of them find these hairs. Worked out by hand, two
  // of those come within 0.4 seconds in about a quarter of showers.
  // A hundred showers can be ten points out, so the sum is checked against two thousand.
  fooled = List.filled_by(2000, seed => is_fooled_by(:shower, fly_catcher, seed))
  expect 400 < fooled.count(it => it) < 600
  expect fooled_rate(fly_catcher, :shower) == fooled[..100].count(it => it)
  expect fooled_rate(beetle_catcher, :shower) < 25
  expect fooled_rate(gullible, :shower) > 60
}

test "heavier rain fools a trap more often" {
  expect fooled_rate(gullible, :drizzle)
    < fooled_rate(gullible, :shower)
    < fooled_rate(gullible, :storm)
}

test "a score is the season's meals less the season's false alarms" {
  expect score(fly_catcher, :summer)
    == catch_rate(fly_catcher, :fly) - fooled_rate(fly_catcher, :storm)
  expect score(gullible, :summer) < 0
}
