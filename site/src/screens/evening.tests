import json
import test_tabs { css, open_tab }
import ../helpers { open_save, open_with, save_of, sleepers }
import ../rules/garden { Garden }
import ../rules/helpers as rules { play_day }
import ../rules/plant { Tally }

with test_tabs

test "each figure is in its own column, and new leaves and deaths are told" {
  evening = Evening {
    day: 1,
    outcomes: [
      Outcome {
        id: 1,
        name: "Audrey",
        tally: Tally { snaps: 7, rain_snaps: 2, digestions: 4, meals: 3, food: 56 },
        spent: 43,
        overnight: 23,
        new_leaves: 2,
        energy: 50,
      },
      Outcome {
        id: 2,
        name: "Darwin",
        tally: Tally { snaps: 1 },
        spent: 6,
        overnight: 3,
        new_leaves: 0,
        energy: 0,
      },
    ],
  }

  with_report =
    json.encode(Garden(1)).replace(`"day":1`, `"day":2,"evening":` + json.encode(evening))
  tab = open_save(save_of(with_report))
  expect tab.texts(css("th"))
    == ["Plant", "Meals", "Snaps", "Rain snaps", "Food", "Spent", "Overnight", "Energy"]
  expect tab.texts(css("td")).join(" ") == "Audrey 3 7 2 +56 -43 -23 50 Darwin 0 1 0 0 -6 -3 0"
  expect tab.texts(css(".night-news li"))
    == ["Audrey grew 2 new leaves.", "Darwin ran out of energy, and has died."]
}

test "every column is in sight on a phone" {
  set_time_limit(1m)
  tab = open_tab("/")
  tab.resize(360, 740)
  tab.click("Open the window")
  tab.click("Skip to night")
  (last, text) = (tab.bounding_box(css("th:last-child")), tab.bounding_box(css(".small-print")))
  expect last.x + last.width <= text.x + text.width + 1.0
}

test "the report counts the sleepers, and names one from 3 energy down until it dies" {
  set_time_limit(2m)
  (night, news) = each(
    (21, ["2 plants slept in the cold frame."]),
    (22, ["2 plants slept in the cold frame.", "Dido has only 3 energy left in the frame."]),
    (
      25,
      ["2 plants slept in the cold frame.", "Dido ran out of energy in the frame, and has died."],
    ),
    (26, ["1 plant slept in the cold frame."]),
  )
  var sill = Garden(1)
  sill.sow_wild()
  sill.rest_seedling(5)
  for number in 0..3 { sill.rest(number) }
  for id in [2, 3] { sill.compost(id) }
  for _ in 1..night { _ = play_day(edit sill) }
  sill.dismiss_evening()

  tab = open_with(sill)
  tab.click("Open the window")
  tab.click("Skip to night")
  expect tab.texts(css(".night-news li")).join("|") == news.join("|")
  tab.click("Go to the nursery")
  expect sleepers(tab).has("Dido") == (night < 25)
}
