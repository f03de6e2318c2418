import test_tabs { BrowserTab, css, open_tab }
import ../helpers { click_all, open_with }
import ../rules/garden { Garden }
import ../rules/genes { Genes }
import ../rules/trial

with test_tabs

fn open_nursery() -> BrowserTab {
  tab = open_tab("/")
  tab.click("Nursery")
  tab
}

fn cross_founders(tab: BrowserTab) {
  tab.click("Pick Audrey")
  tab.click("Pick Mabel")
  tab.click("Cross Audrey and Mabel")
}

test "a card shows that plant's own genes and trials, for the season that's chosen" {
  darwin = Genes { memory: 30, closing_time: 15, hairs: [66, 44, 60], blush: 45 }
  (flies, storms) = (trial.catch_rate(darwin, :fly), trial.fooled_rate(darwin, :storm))
  tab = open_nursery()
  tab.click("Summer")
  expect tab.texts(css("[data-plant='2'] dd")) == ["0.60 s", "0.30 s", "6"]
  expect tab.texts(css("[data-plant='2'] .rate b")) == [
    "{trial.catch_rate(darwin, :spider)}%",
    "{flies}%",
    "0%",
    "{trial.catch_rate(darwin, :moth)}%",
    "{storms}%",
  ]
  expect tab.texts(css("[data-plant='2'] .counts .rate span"))
    == ["Catches flies", "Fooled by storms"]
  expect tab.texts(css("[data-plant='2'] .score strong")) == ["{flies - storms}"]
  expect tab.attribute(css("[data-plant='2'] .rain .rate"), "style") == "--rate: {storms}%;"
}

test "a cross fills the tray, best first, and can't be made twice in a day" {
  tab = open_nursery()
  expect tab.is_disabled("Cross")
  cross_founders(tab)
  expect tab.texts(css(".pick")) == ["Pick · 40 energy", "Pick · 60 energy", "Pick · 40 energy"]
  expect tab.texts(css(".tray hgroup p")) == List.filled(6, "Generation 2, of Audrey and Mabel")
  for season in ["Spring", "Autumn"] {
    tab.click(season)
    scores = tab.texts(css(".tray .score strong")).filter_map(it => it.to_int())
    expect scores.size == 6 and scores == scores.sorted().reversed()
  }

  expect tab.is_disabled("Pick Darwin") and tab.is_disabled("Sow wild seed instead")
}

test "a third pick takes the place of the first, and a pick can be taken back" {
  tab = open_nursery()
  for name in ["Mabel", "Audrey", "Darwin"] { tab.click("Pick {name}") }
  expect tab.is_enabled("Cross Audrey and Darwin")
  tab.click("Pick Darwin")
  expect tab.is_disabled("Cross")
}

test "resting a plant ends its pick and no other, and it isn't picked again by a later undo" {
  set_time_limit(1m)
  tab = open_nursery()
  click_all(tab, ["Pick Audrey", "Pick Mabel", "Rest Mabel"])
  expect tab.texts(css(".pick")) == ["Picked · 60 energy", "Pick · 60 energy"]
  expect tab.is_disabled("Cross") and tab.is_visible("Pick two plants to cross.")
  click_all(tab, ["Pick Darwin", "Undo resting Mabel"])
  expect tab.is_enabled("Cross Audrey and Darwin")
  expect tab.texts(css(".pick")) == ["Picked · 60 energy", "Picked · 60 energy", "Pick · 60 energy"]
}

test "a seedling that's kept leaves the tray for the sill" {
  tab = open_nursery()
  cross_founders(tab)
  tab.click("Keep Dido")
  tab.click("Cancel")
  expect tab.count(css(".tray .specimen[data-plant]")) == 6
  tab.click("Keep Dido")
  tab.click("Use empty pot 4")
  tab.click("Keep Basil")
  tab.click("Replace Darwin")
  tab.click("To the compost")
  expect tab.count(css(".cold-frame [data-plant]")) == 0
  expect tab.count(css(".tray .specimen[data-plant]")) == 4
  expect tab.texts(css(".pick"))[3] == "Too weak · 25 energy"
  tab.click("Sill")
  expect tab.texts(css(".name")) == ["Audrey", "Basil", "Mabel", "Dido"]
  expect tab.texts(css(".lens h2")) == ["Basil"]
}

test "nothing is sown or potted while the window is open" {
  tab = open_nursery()
  tab.click("Sow wild seed instead")
  expect tab.texts(css(".tray hgroup p")) == List.filled(6, "Wild")
  tab.click("Sill")
  tab.click("Open the window")
  tab.click("Nursery")
  expect tab.texts(css(".sowing-status"))
    == ["The window is open. Sowing and potting wait for the morning."]
  expect tab.is_disabled("Keep Dido")
}

fn before_a_lucky_sowing() -> Garden {
  for seed in 0..100 {
    var sill = Garden(u32(seed))
    sill.sow_wild()
    if sill.tray.seedlings.any(it => trial.score(it.genes, :spring) >= 45) {
      return Garden(u32(seed))
    }
  }

  panic("no wild seed would win a medal")
}

test "a card names the medal that its score would win" {
  tab = open_with(before_a_lucky_sowing())
  tab.click("Nursery")
  expect tab.count(css(".medal")) == 0
  tab.click("Sow wild seed instead")
  scores = tab.texts(css(".tray .score strong")).filter_map(it => it.to_int())
  expected = scores
    .filter(it => it >= 45)
    .map(it => if it >= 75 { "Gold" } else if it >= 60 { "Silver" } else { "Bronze" })
  expect not expected.is_empty() and tab.texts(css(".medal")).join(" ") == expected.join(" ")
}
