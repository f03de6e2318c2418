import json
import ./rules/seasons

// A morning with these pots' plants asleep. Audrey and Mabel have that energy, and Darwin has 60.
fn morning(day: Int, audrey: Int, mabel: Int, rested: [Int]) -> Garden {
  [first, second, third, rest] =
    json.encode(Garden(1)).split_text(`"reserve":60`).list() else panic("there are three founders")
  text = "{first}\"reserve\":{audrey}{second}\"reserve\":60{third}\"reserve\":{mabel}{rest}"
  var sill = json.decode<Garden>(text.replace(`"day":1`, "\"day\":{day}"))
  for number in rested { sill.rest(number) }
  sill
}

// What the sill's screen shows.
fn advice_on(sill: Garden) -> Text {
  asleep = sill.frame.sleepers().map(it => it.seedling)
  awake = sill.pots.filter_map(it => it.plant?.seedling)
  is_show_day = seasons.is_show_day(sill.day)
  for_now(sill, if is_show_day { shows.best_left_out(sill.season(), asleep, awake) } else { none })
}

test "a sleeper that's named has its energy told from 3 down" {
  for energy in [-2, 0, 1, 2, 3] {
    expect advice_on(morning(4, energy, 60, [0, 2]))
      == "Audrey would score 41 at tonight's show, but is asleep in the cold frame with only {energy} energy. If you wake it, it must eat before night, or it will starve before the judging."
  }

  expect advice_on(morning(4, 4, 1, [2, 0]))
    == "Audrey would score 41 at tonight's show, but is asleep in the cold frame. Wake it in the nursery."
}

test "the advice on a bare sill warns of any sleeper that's too weak to wake" {
  bare = "The sill is bare, but the cold frame isn't. Wake a sleeper in the nursery, any morning."
  expect advice_on(morning(3, 4, 4, [0, 1, 2])) == bare
  expect advice_on(morning(3, 60, 3, [0, 1, 2]))
    == "{bare} If you wake one with 3 energy or less, it must eat before night, or it will starve."
}

// The night itself says who would starve. Advice that names no plant could mean any sleeper.
test "advice to wake a plant speaks of starving just when the night's upkeep would kill it" {
  set_time_limit(2m)
  rested: List<List<Int>> = [[0], [2], [2, 0], [0, 1, 2]]
  sill = morning(each(3, 4, 12), each(0, 3, 4), each(1, 60), rested[each(0..rested.size)])
  advice = advice_on(sill)
  sleepers = sill.frame.sleepers()
  named = sleepers.filter(it => advice.contains(it.seedling.name))
  var is_deadly = false
  if advice.lower_ascii().contains("wake") {
    for sleeper in (if named.is_empty() { sleepers } else { named }) {
      var woken = copy sleeper
      _ = woken.sleep()
      if woken.energy() <= 0 { is_deadly = true }
    }
  }

  expect advice.contains("it will starve") == is_deadly
}
