import test_tabs { css, open_tab }
import ../helpers { click_all }

with test_tabs

test "one message about a move shows at a time, and none follows the player to the sill" {
  set_time_limit(2m)
  tab = open_tab("/")
  click_all(tab, ["Nursery", "Sow wild seed instead"])
  for name in ["Audrey", "Nipper", "Basil", "Vesta", "Gulliver", "Posy"] {
    tab.click("Rest {name}")
    expect tab.count(css(".toast")) == 1
    expect tab.has_text(css(".toast"), "{name} is asleep in the cold frame.")
  }

  tab.click("Rest Mabel")
  expect tab.count(css(".toast")) == 1 and tab.has_text(css(".toast"), "The cold frame is full.")
  click_all(tab, ["Keep Dido", "Use empty pot 1"])
  expect tab.count(css(".toast")) == 1 and tab.has_text(css(".toast"), "Dido is on the sill.")
  tab.click("Sill")
  expect tab.count(css(".toast")) == 0
}

test "refusals don't pile up over the Tickle button" {
  set_time_limit(1m)
  tab = open_tab("/")
  tab.resize(1280, 800)
  for name in ["Audrey", "Darwin", "Mabel", "Mabel", "Mabel"] { tab.click("Umbrella for {name}") }
  expect tab.count(css(".toast")) == 1
  expect not tab.bounding_box(css(".toast")).overlaps(tab.bounding_box("Tickle"))
}
