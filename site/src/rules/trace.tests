import ./dice { Dice }
import ./genes { Genes }

test "the trace shows the charge that the trap really had at each tick" (
  inherited: Genes,
  gaps: List<u8>,
) {
  var watched = Leaf(), dice = Dice(1), history = List.filled(span + 1, 0)
  for gap in gaps[..min(gaps.size, 12)] {
    _ = watched.touch(0, :tickle, edit dice)
    for _ in 0..=Int(gap) {
      _ = watched.advance(inherited, edit dice)
      history.push(watched.trap.charge)
    }
  }

  samples = of(watched, inherited.memory)
  for age in 0..=span {
    expect samples.first_where(sample => sample.age == age)?.charge
      == history[history.size - 1 - age]
  }
}

test "a snap is a spike over the threshold, and then nothing" {
  var watched = Leaf(), dice = Dice(1)
  _ = watched.touch(0, :tickle, edit dice)
  _ = watched.touch(0, :raindrop, edit dice)
  expect of(watched, 50).filter(it => it.age == 0).map(it => it.charge) == [0, 100_000, 200_000, 0]
}
