import json
import test_tabs { css, open_tab }
import ../helpers { click_all, condition, open_save, save_of, skip_day }
import ../rules/garden { Garden }
import ../rules/trial

with test_tabs

// The figure itself moves with the dice, and trial.tests checks how it's found.
fn founders_score(number: Int, season: Season) -> Int {
  founder = Garden(1).pots[number].plant else panic("that pot is empty")
  trial.score(founder.seedling.genes, season)
}

test "each show lists its date, its marks and the best plant for it" {
  tab = open_tab("/")
  tab.click("Shows")
  expect tab.texts(css(".when")) == ["In 3 days", "In 7 days", "In 11 days"]
  expect tab.texts(css("[data-season=summer] dd")) == ["35", "50", "62"]
  expect tab.texts(css("[data-season=spring] .who"))
    == ["Audrey, with {founders_score(0, :spring)}", "Not shown yet"]
  expect tab.texts(css("[data-season=autumn] .who"))
    == ["Mabel, with {founders_score(2, :autumn)}", "Not shown yet"]
}

test "the show is held on the season's last night, and its result is kept" {
  set_time_limit(2m)
  tab = open_tab("/")
  tab.click("Moss for Audrey")
  for day in 1..=4 {
    tab.click("Open the window")
    tab.click("Skip to night")
    if day < 4 {
      expect tab.count(css(".result")) == 0
      tab.click("Back to the sill")
    }
  }

  expect tab.texts(css(".result h3")) == ["No medal at the Spring Show"]
  expect tab.texts(css(".result p"))
    == ["Audrey scored {founders_score(0, :spring)}. Bronze takes 45."]
  tab.click("Go to the nursery")
  expect tab.has_text(css(".score"), "Summer score")
  tab.click("Shows")
  expect tab.texts(css("[data-season=spring] .who"))[1]
    == "Audrey, with {founders_score(0, :spring)}"
  expect tab.texts(css("[data-season=summer] .who"))[1] == "Not shown yet"
}

test "rosettes are drawn for the records, and three golds win the game" {
  autumn_score = each(89, 90)
  entrant = Garden(1).pots[0].plant?.seedling else panic("the first pot is empty")
  records = [
    Verdict { season: :spring, entrant, score: 75 },
    Verdict { season: :summer, entrant, score: 62 },
    Verdict { season: :autumn, entrant, score: autumn_score },
  ]
  sill = json.encode(Garden(1)).replace("[null,null,null]", json.encode(records))
  tab = open_save(save_of(sill))
  tab.click("Shows")
  expect tab.texts(css(".rosette text"))
    == ["1st", "1st", if autumn_score == 90 { "1st" } else { "2nd" }]
  expect tab.is_visible("Gold in every season") == (autumn_score == 90)
}

test "a show has no result if every plant sleeps through it" {
  set_time_limit(2m)
  tab = open_tab("/")
  click_all(tab, ["Nursery", "Rest Mabel", "Rest Darwin", "Rest Audrey"])
  for _ in 0..4 { skip_day(tab) }
  expect condition(tab) == ["56", "4 · 4 · 4", "56", "4 · 4 · 4", "56", "4 · 4 · 4"]
  tab.click("Shows")
  expect tab.texts(css("[data-season=spring] .who")) == ["The sill is empty", "Not shown yet"]
}
