import json
import ./helpers { play_day }
import ./ticks { per_second }
import ./trap

test "nothing comes in until the window is opened" {
  var garden = Garden(1)
  for _ in 0..60 * per_second { garden.advance() }
  expect garden.day == 1
  expect garden.pots.all(it => (it.plant?.leaves.all(leaf => leaf.log.is_empty()) else true))
}

test "opening the window twice doesn't start the day again" {
  var garden = Garden(1)
  garden.open_window()
  garden.advance()
  garden.open_window()
  expect garden.clock == 1
}

test "the first day's shower falls from the 22nd second until the 34th" {
  var garden = Garden(1), wet_seconds = List<Int>()
  garden.open_window()
  for tick in 0..day_length {
    if tick % per_second == 0 and garden.rain() == :shower { wet_seconds.push(tick / per_second) }
    garden.advance()
  }

  expect wet_seconds == List.filled_by(12, i => 22 + i)
}

test "there are two umbrellas" {
  var garden = Garden(1)
  expect [0, 1, 2, 0, 2].map(number => garden.toggle_umbrella(number))
    == [true, true, false, true, true]
  expect garden.pots.map(it => it.has_umbrella) == [false, true, true, false]
}

test "rain never snaps a trap that's under an umbrella" {
  var rain_snaps = [0; 3]
  for seed in 0..10 {
    var garden = Garden(u32(seed))
    _ = garden.toggle_umbrella(0)
    for number, outcome in play_day(edit garden).outcomes {
      rain_snaps[number] += outcome.tally.rain_snaps
    }
  }

  expect rain_snaps[0] == 0 and rain_snaps[1] > 0 and rain_snaps[2] > 0
}

test "the evening's figures add up" {
  for seed in 0..10 {
    var garden = Garden(u32(seed))
    garden.set_lure(0, :moss)
    for outcome in play_day(edit garden).outcomes {
      expect outcome.energy == 60 + outcome.tally.food - outcome.spent - outcome.overnight
    }

    expect garden.day == 2 and garden.clock is none
  }
}

test "a plant that's tickled out of all its energy starves in the night" {
  var garden = Garden(1)
  _ = garden.toggle_umbrella(0)
  for tick in 0..30 * per_second {
    for leaf in 0..3 { garden.tickle(0, leaf, 0) }
    garden.advance()
  }

  for _ in 0..10 * per_second { garden.advance() }
  expect play_day(edit garden).outcomes[0].energy < 0
  expect garden.pots[0] == Pot {} and garden.pots[1].plant is not none
}

test "a cross costs each parent 20, and there's one sowing a day" {
  var garden = Garden(1)
  garden.cross(0, 2)
  expect garden.pots.map(it => it.plant?.energy()) == [40, 60, 40, none]
  expect garden.tray.seedlings.all(it => it.parents == ["Audrey", "Mabel"])
  expect garden.cross(0, 1) fails Refusal.sown_today
  expect garden.sow_wild() fails Refusal.sown_today
  _ = play_day(edit garden)
  garden.sow_wild()
  expect garden.tray.seedlings.map(it => it.parents.size) == [0, 0, 0, 0, 0, 0]
}

fn wear_first_leaves(edit garden: Garden) {
  for number in 0..3 {
    garden.tickle(number, 0, 0)
    garden.tickle(number, 0, 0)
  }
}

test "a parent's leaves are as worn after a cross as before" {
  var garden = Garden(1)
  wear_first_leaves(edit garden)
  garden.cross(0, 1)
  expect traps_on(garden).map(it => it.snaps_left) == [3, 4, 4, 3, 4, 4, 3, 4, 4]
}

test "a show's winner comes home with its worn leaves" {
  var garden = Garden(1)
  wear_first_leaves(edit garden)
  (garden.day, garden.clock) = (4, day_length)
  garden.run_until_night()
  expect garden.evening?.verdict is not none
  expect traps_on(garden).map(it => it.snaps_left) == [3, 4, 4, 3, 4, 4, 3, 4, 4]
}

test "a plant that starves on a show's night isn't entered" {
  var garden = Garden(1)
  audrey = garden.pots[0].plant?.seedling else panic("no founder")
  energy = each(3, 4)
  garden.pots[0].plant = Plant(audrey, energy)
  (garden.day, garden.clock) = (4, day_length)
  garden.run_until_night()
  expect garden.evening?.verdict is some(it) and (it.entrant == audrey) == (energy == 4)
}

test "the night takes no time, so a charge goes on fading in the morning" {
  var garden = Garden(1), waited = Garden(1)
  garden.clock = day_length
  garden.tickle(0, 0, 0)
  waited.tickle(0, 0, 0)
  for _ in 0..per_second {
    garden.advance()
    waited.advance()
  }

  expect garden.day == 2 and traps_on(garden)[0].charge > 0
  expect traps_on(garden) == traps_on(waited)
}

test "a cross needs two plants that can both flower" {
  var garden = Garden(1)
  expect garden.cross(0, 0) fails Refusal.needs_two
  expect garden.cross(0, 3) fails Refusal.needs_two
  expect garden.cross(3, 0) fails Refusal.needs_two
  audrey = garden.pots[0].plant?.seedling else panic("no founder")
  garden.pots[3].plant = Plant(Seedling { ..audrey, id: 0 }, 29)
  expect garden.cross(0, 3) fails Refusal.too_weak
  expect garden.cross(3, 0) fails Refusal.too_weak
}

test "a seedling is potted once, and only in the morning" {
  var garden = Garden(1)
  garden.sow_wild()
  garden.pot_seedling(5, 3, :compost)
  expect garden.pots[3].plant?.seedling.name == "Dido"
  expect garden.pot_seedling(5, 0, :compost) fails Refusal.no_seedling
  garden.open_window()
  expect garden.pot_seedling(6, 0, :compost) fails Refusal.window_open
}

test "a save can't have one plant both on the sill and in the tray" {
  var garden = Garden(1)
  garden.sow_wild()
  text = json.encode(garden)
  expect json.try_decode<Garden>(text) == garden
  expect json.try_decode<Garden>(text.replace(`"id":4,`, `"id":3,`)) is none
}

type Move = wait(u8) | tickle(PotNumber, LeafNumber) | lure(PotNumber, Lure?) | umbrella(PotNumber)

fn traps_on(garden: Garden) -> List<trap.Trap> {
  garden.pots.filter_map(it => it.plant).flat_map(it => it.leaves.map(leaf => leaf.trap))
}

// Watches from outside, and compares the closures that it sees with the snaps that have gone.
fn count_closures(before: [trap.Trap], after: [trap.Trap]) -> Int {
  for i, now in after {
    has_closed = before[i].phase != :closing and now.phase == :closing
    expect now.snaps_left == before[i].snaps_left - (if has_closed { 1 } else { 0 })
  }

  before.sum(it => it.snaps_left) - after.sum(it => it.snaps_left)
}

// It looks at every tick, since a trap can reopen and close again within one wait.
fn watch_for(ticks: Int, edit garden: Garden) -> Int {
  var closures = 0
  for _ in 0..ticks {
    before = traps_on(garden)
    garden.advance()
    closures += count_closures(before, traps_on(garden))
  }

  closures
}

test "a trap that closes just after it has reopened uses one more snap" {
  var garden = Garden(64)
  garden.open_window()
  expect watch_for(1449, edit garden) == garden.snaps_today()
}

test "however a day is meddled with, each closure uses one snap and night still comes" (
  seed: u32,
  moves: List<Move>,
) {
  set_time_limit(2m)
  var garden = Garden(seed), closures = 0
  garden.open_window()
  for move in moves[..min(moves.size, 30)] {
    before = traps_on(garden)
    match move {
      :wait(ticks) => {
        closures += watch_for(ticks % 64, edit garden)
        continue
      }
      :tickle(number, leaf) => garden.tickle(number, leaf, 0)
      :lure(number, lure) => garden.set_lure(number, lure)
      :umbrella(number) => _ = garden.toggle_umbrella(number)
    }

    closures += count_closures(before, traps_on(garden))
  }

  expect garden.pots.sum(it => (it.plant?.today.snaps else 0)) == closures
  for _ in 0..day_length + 30 * per_second { garden.advance() }
  expect garden.day == 2
}
