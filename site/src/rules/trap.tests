fn pass(edit trap: Trap, ticks: Int, memory: Memory = 50) {
  for _ in 0..ticks { trap.wait(memory, 10) }
}

fn shut_trap() -> Trap {
  var trap = Trap()
  _ = trap.touch()
  _ = trap.touch()
  pass(edit trap, 10)
  trap
}

fn second_touch(memory: Memory, gap: Int) -> Response {
  var trap = Trap()
  _ = trap.touch()
  pass(edit trap, gap, memory: memory)
  trap.touch()
}

test "a second touch snaps it within its memory, and not after" {
  for memory in 10..=150 {
    expect second_touch(memory, memory - 1) == :snapped
    expect second_touch(memory, memory + 1) == :charged
  }
}

test "three touches that are each a little too late still add up" {
  var trap = Trap()
  var responses = List<Response>()
  for _ in 0..3 {
    responses.push(trap.touch())
    pass(edit trap, 60)
  }

  expect responses == [:charged, :charged, :snapped]
}

test "a charge fades to nothing" {
  var trap = Trap()
  _ = trap.touch()
  pass(edit trap, 30 * per_second, memory: 150)
  expect trap.charge == 0
}

test "touches while the lobes are still moving don't count" {
  var trap = Trap()
  expect [trap.touch(), trap.touch(), trap.touch()] == [:charged, :snapped, :ignored]
  pass(edit trap, 9)
  expect trap.phase == :closing
  pass(edit trap, 1)
  expect trap.phase == :shut and trap.struggles == 0
}

test "the third touch inside begins digestion, which takes seven seconds" {
  var trap = shut_trap()
  expect [trap.touch(), trap.touch(), trap.touch()] == [:counted, :counted, :began_digesting]
  pass(edit trap, 349)
  expect trap.phase == :digesting
  pass(edit trap, 1)
  expect trap.phase == :reopening
}

test "a trap that feels too few struggles reopens, and doesn't get its snap back" {
  var trap = shut_trap()
  _ = trap.touch()
  _ = trap.touch()
  pass(edit trap, 4 * per_second)
  expect trap.phase == :open and trap.snaps_left == 3
}

test "a leaf is spent after four closures" {
  var trap = Trap()
  for _ in 0..4 {
    expect [trap.touch(), trap.touch()] == [:charged, :snapped]
    pass(edit trap, 5 * per_second)
  }

  expect trap.phase == :spent and trap.touch() == :ignored
}
