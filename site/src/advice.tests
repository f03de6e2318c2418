import json
import test_tabs { BrowserTab, css, open_tab, wait }
import ./helpers { advice_shown, click_all, condition, open_with, skip_day }
import ./rules/garden { PotNumber }
import ./rules/genes { Genes }
import ./rules/helpers as rules { play_day }
import ./rules/trial

// A morning with these pots' plants asleep. Audrey and Mabel have that energy, and Darwin has 60.
fn morning(day: Int, audrey: Int, mabel: Int, rested: [Int]) -> Garden {
  [first, second, third, rest] =
    json.encode(Garden(1)).split_text(`"reserve":60`).list() else panic("there are three founders")
  text = "{first}\"reserve\":{audrey}{second}\"reserve\":60{third}\"reserve\":{mabel}{rest}"
  var sill = json.decode<Garden>(text.replace(`"day":1`, "\"day\":{day}"))
  for number in rested { sill.rest(number) }
  sill
}

// What the sill's screen shows.
fn advice_on(sill: Garden) -> Text { for_now(sill, lineup_on(sill)?.left_out()) }

test "a sleeper that's named has its energy told from 3 down" {
  for energy in [-2, 0, 1, 2, 3] {
    expect advice_on(morning(4, energy, 60, [0, 2]))
      == "Audrey would score 41 at tonight's show, but is asleep in the cold frame with only {energy} energy. If you wake it, it must eat before night, or it will starve before the judging."
  }

  expect advice_on(morning(4, 4, 1, [2, 0]))
    == "Audrey would score 41 at tonight's show, but is asleep in the cold frame. Wake it in the nursery."
}

test "no sleeper is named once the window is open, when it's too late to wake one" {
  var sill = morning(4, 60, 60, [0])
  expect advice_on(sill).contains("Audrey")
  sill.open_window()
  expect not advice_on(sill).contains("Audrey")
}

test "the advice on a bare sill warns of any sleeper that's too weak to wake" {
  bare = "The sill is bare, but the cold frame isn't. Wake a sleeper in the nursery, any morning."
  expect advice_on(morning(3, 4, 4, [0, 1, 2])) == bare
  expect advice_on(morning(3, 60, 3, [0, 1, 2]))
    == "{bare} If you wake one with 3 energy or less, it must eat before night, or it will starve."
}

test "the advice points from a bare sill to the frame by day too" {
  var sill = morning(4, 60, 60, [0, 1, 2])
  sill.open_window()
  expect advice_on(sill).starts_with("The sill is bare, but the cold frame isn't.")
}

// The night itself says who would starve. Advice that names no plant could mean any sleeper.
test "advice to wake a plant speaks of starving just when the night's upkeep would kill it" {
  set_time_limit(2m)
  rested: List<List<Int>> = [[0], [2], [2, 0], [0, 1, 2]]
  sill = morning(each(3, 4, 12), each(0, 3, 4), each(1, 60), rested[each(0..rested.size)])
  advice = advice_on(sill)
  sleepers = sill.frame.sleepers()
  named = sleepers.filter(it => advice.contains(it.seedling.name))
  var is_deadly = false
  if advice.lower_ascii().contains("wake") {
    for sleeper in (if named.is_empty() { sleepers } else { named }) {
      var woken = copy sleeper
      _ = woken.pass_night_on_sill()
      if woken.energy() <= 0 { is_deadly = true }
    }
  }

  expect advice.contains("it will starve") == is_deadly
}

// The rest read the advice from the page.

test "the advice leads a newcomer from a tickle to the nursery" with test_tabs {
  set_time_limit(1m)
  tab = open_tab("/")
  expect tab.has_text(css(".advice"), "Tickle one once")
  tab.double_click("Tickle")
  expect tab.has_text(css(".advice"), "Spring brings spiders, so set out some moss.")
  tab.click("Moss for Audrey")
  expect tab.has_text(css(".advice"), "Now open the window")
  tab.click("Open the window")
  expect tab.has_text(css(".advice"), "two umbrellas")
  tab.click("Skip to night")
  tab.click("Back to the sill")
  expect tab.has_text(
    css(".advice"),
    "The Spring Show is in 2 days, and wants a plant that catches spiders",
  )
}

const wake_audrey = "Audrey would score 41 at tonight's show, but is asleep in the cold frame. Wake it in the nursery."

// A sill on the morning of that day, on which these pots were emptied on the first.
fn open_on(day: Int, rested: [PotNumber]) -> BrowserTab {
  var sill = Garden(1)
  for number in rested { sill.rest(number) }
  while sill.day < day { _ = play_day(edit sill) }
  sill.dismiss_evening()
  open_with(sill)
}

test "the advice names a sleeper that would win the show, which is only entered if it's woken"
    with test_tabs {
  set_time_limit(2m)
  is_woken = each(false, true)
  tab = open_on(4, [0])
  expect tab.texts(css(".name")) == ["Darwin", "Mabel"] and advice_shown(tab) == wake_audrey
  tab.click("Nursery")
  expect condition(tab)[0] == "57"
  if is_woken { click_all(tab, ["Wake Audrey", "Use empty pot 4"]) }
  tab.click("Sill")
  expect (advice_shown(tab) == wake_audrey) == not is_woken
  tab.click("Open the window")
  expect not advice_shown(tab).contains("Audrey")
  tab.click("Skip to night")
  expect tab.texts(css(".result p")).any(it => it.starts_with("Audrey scored 41.")) == is_woken
  tab.click("Go to the nursery")
  expect condition(tab).join(" ") == (if is_woken { "" } else { "56 4 · 4 · 4" })
}

fn mabel() -> Genes {
  Garden(1).pots[2].plant?.seedling.genes else panic("her pot is empty")
}

test "the advice points to the frame when the sill is bare, and to its best on a show's morning"
    with test_tabs {
  set_time_limit(2m)
  day = each(3, 4, 12)
  expect advice_shown(open_on(day, [1, 0, 2])) == match day {
    3 => "The sill is bare, but the cold frame isn't. Wake a sleeper in the nursery, any morning."
    4 => wake_audrey
    else => "Mabel would score {trial.score(mabel(), :autumn)} at tonight's show, but is asleep in the cold frame. Wake it in the nursery."
  }
}

test "the advice warns that a sleeper with 2 energy would starve before the judging"
    with test_tabs {
  set_time_limit(3m)
  tab = open_tab("/")
  tab.set_frame_rate(4)
  for snap in 0..11 {
    tab.click(css(".leaves button:nth-child({snap % 3 + 1})"))
    tab.double_click("Tickle")
    if snap % 3 == 2 { wait(5s) }
  }

  click_all(tab, ["Nursery", "Rest Audrey"])
  expect condition(tab)[0] == "5"
  for _ in 0..3 { skip_day(tab) }
  tab.click("Sill")
  expect advice_shown(tab)
    == "Audrey would score 41 at tonight's show, but is asleep in the cold frame with only 2 energy. If you wake it, it must eat before night, or it will starve before the judging."
}

test "after a sowing the advice turns to the lures, and it dates the show as the shows do"
    with test_tabs {
  set_time_limit(2m)
  tab = open_tab("/")
  for _ in 0..2 { skip_day(tab) }
  click_all(tab, ["Sill", "Moss for Audrey", "Nursery", "Sow wild seed instead", "Sill"])
  expect advice_shown(tab)
    == "The Spring Show is tomorrow night. Check each plant's lure, and open the window."
  tab.click("Shows")
  expect tab.texts(css(".when")) == ["Tomorrow night", "In 5 days", "In 9 days"]
  skip_day(tab)
  tab.click("Shows")
  expect tab.texts(css(".when")) == ["Tonight", "In 4 days", "In 8 days"]
}
