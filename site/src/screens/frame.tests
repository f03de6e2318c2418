import test_tabs { css, open_tab, wait }
import ../helpers { click_all, condition, skip_day, sleepers, stored_save }

with test_tabs

test "a plant that's rested while it's closing wakes open, and can be crossed that morning" {
  set_time_limit(1m)
  tab = open_tab("/")
  tab.double_click("Tickle")
  expect tab.count(css(".scene .trap.closing")) == 1
  click_all(tab, ["Nursery", "Rest Audrey"])
  expect sleepers(tab) == ["Audrey"] and condition(tab) == ["55", "4 · 3 · 4"]
  click_all(tab, ["Wake Audrey", "Use empty pot 1", "Sill"])
  expect tab.count(css(".scene .trap.open")) == 9
  expect tab.is_visible("55 energy") and tab.is_visible("Middle leaf, 3 snaps left")
  tab.click("Nursery")
  expect sleepers(tab).is_empty() and tab.count(css(".drowsy")) == 0
  click_all(tab, ["Pick Audrey", "Pick Darwin", "Cross Audrey and Darwin"])
  expect tab.texts(css(".pick")) == ["Pick · 35 energy", "Pick · 40 energy", "Pick · 60 energy"]
}

test "a tickle isn't remembered through a rest" {
  set_time_limit(1m)
  tab = open_tab("/")
  click_all(tab, ["Mabel", "Tickle", "Nursery", "Rest Mabel", "Wake Mabel", "Use empty pot 3"])
  click_all(tab, ["Sill", "Tickle"])
  expect tab.texts(css(".lens h2")) == ["Mabel"] and tab.texts(css(".charge")) == ["10.0 µC"]
  expect tab.texts(css(".energy")) == ["60 energy", "60 energy", "60 energy"]
}

test "a plant that slept in the frame is drowsy until it has had a night on the sill" {
  set_time_limit(2m)
  tab = open_tab("/")
  tab.set_frame_rate(4)
  for _ in 0..4 {
    wait(5s)
    tab.double_click("Tickle")
  }

  click_all(tab, ["Nursery", "Rest Audrey"])
  expect condition(tab) == ["40", "4 · 0 · 4"]
  skip_day(tab)
  expect condition(tab) == ["39", "4 · 0 · 4"]
  expect tab.texts(css(".cold-frame .drowsy")) == ["Drowsy: can't flower today"]
  click_all(tab, ["Wake Audrey", "Use empty pot 1"])
  expect tab.texts(css(".pick"))[0] == "Drowsy · 39 energy" and tab.is_disabled("Pick Audrey")
  click_all(tab, ["Rest Audrey", "Wake Audrey", "Use empty pot 1"])
  expect tab.count(css("[data-plant='1'] .drowsy")) == 1 and tab.is_disabled("Pick Audrey")
  click_all(tab, ["Sow wild seed instead", "Sill"])
  expect tab.texts(css("[data-card='0'] .drowsy")) == ["Drowsy: can't flower today"]
  tab.click("Umbrella for Audrey")
  skip_day(tab)
  expect tab.count(css("[data-plant='1']")) == 1 and tab.count(css(".drowsy")) == 0
}

test "a full frame refuses a plant but swaps one, and the compost needs a yes" {
  set_time_limit(2m)
  tab = open_tab("/")
  click_all(tab, ["Honey for Darwin", "Umbrella for Darwin", "Nursery", "Sow wild seed instead"])
  for name in ["Nipper", "Dido", "Basil", "Vesta", "Gulliver", "Posy"] { tab.click("Rest {name}") }
  tab.click("Rest Darwin")
  expect tab.is_visible("The cold frame is full.") and tab.count(css(".pick")) == 3
  click_all(tab, ["Wake Dido", "Swap with Darwin"])
  tab.reload()
  expect tab.is_visible("Honey draws flies") and tab.count(css("[data-pot='1'] .canopy")) == 1
  tab.click("Nursery")
  expect sleepers(tab) == ["Nipper", "Darwin", "Basil", "Vesta", "Gulliver", "Posy"]
  expect condition(tab)[..4] == ["25", "4 · 4 · 4", "60", "4 · 4 · 4"]
  click_all(tab, ["Compost Darwin", "Cancel"])
  expect tab.has_text(css(".frame-status"), "6 of 6 asleep.")
  click_all(tab, ["Compost Darwin", "Compost"])
  tab.reload()
  tab.click("Nursery")
  expect sleepers(tab) == ["Nipper", "Basil", "Vesta", "Gulliver", "Posy"]
  click_all(tab, ["Rest Dido", "Sill", "Umbrella for Audrey", "Umbrella for Mabel"])
  expect tab.count(css(".canopy")) == 2 and tab.count(css(".scene .lure")) == 0
}

test "a sleeper has the usual figures for the season that's being judged" {
  set_time_limit(1m)
  tab = open_tab("/")
  click_all(tab, ["Nursery", "Autumn"])
  figures = "[data-plant='3'] :is(.traits, .prospects, .score)"
  awake = tab.texts(css(figures))
  click_all(tab, ["Spring", "Rest Mabel", "Autumn"])
  expect awake.size == 3 and tab.texts(css(".cold-frame {figures}")) == awake
}

test "a double click rests one plant" {
  set_time_limit(1m)
  tab = open_tab("/")
  tab.resize(1280, 800)
  tab.click("Nursery")
  tab.double_click("Rest Audrey")
  expect sleepers(tab) == ["Audrey"]
}

test "a question that another tab has overtaken neither copies a sleeper nor loses it" {
  set_time_limit(1m)
  (asked, answer) = each(("Wake Audrey", "Use empty pot 1"), ("Compost Audrey", "Compost"))
  (first, second) = (open_tab("/"), open_tab("/"))
  click_all(first, ["Nursery", "Rest Audrey", asked])
  click_all(second, ["Nursery", "Wake Audrey", "Use empty pot 4"])
  first.click(answer)
  expect first.is_visible("That plant has left the frame.")
  first.reload()
  expect first.texts(css(".name")) == ["Darwin", "Mabel", "Audrey"]
}

test "a reload keeps the frame, and a new sill has an empty one" {
  set_time_limit(1m)
  tab = open_tab("/")
  click_all(tab, ["Nursery", "Sow wild seed instead"])
  for label in ["Rest Mabel", "Rest Dido"] {
    click_all(tab, ["Nursery", label])
    tab.reload()
  }

  tab.click("Nursery")
  expect sleepers(tab) == ["Mabel", "Dido"]
  click_all(tab, ["Field guide", "Start a new sill", "Start over", "Nursery"])
  expect tab.has_text(css(".frame-status"), "0 of 6 asleep.") and sleepers(tab).is_empty()
}

test "a plant that's potted over can go to the frame, which is shut while the window is open" {
  set_time_limit(2m)
  tab = open_tab("/")
  tab.set_frame_rate(4)
  click_all(tab, ["Nursery", "Sow wild seed instead", "Keep Dido", "Replace Darwin", "Cancel"])
  click_all(tab, ["Keep Dido", "Replace Audrey", "Replace Mabel"])
  expect tab.is_visible("Where does Mabel go?")
  tab.click("To the cold frame")
  expect sleepers(tab) == ["Mabel"] and condition(tab)[0] == "60"
  tab.click("Sill")
  expect tab.texts(css(".name")) == ["Audrey", "Darwin", "Dido"]
  expect tab.texts(css(".energy"))[2] == "25 energy"

  click_all(tab, ["Open the window", "Nursery"])
  saved = stored_save(tab)
  for label in ["Rest Audrey", "Wake Mabel", "Compost Mabel", "Rest Basil"] {
    wait(6s)
    expect tab.count(css(".toast")) == 0
    tab.click(label)
    expect tab.has_text(css(".toast"), "The cold frame stays shut until the morning.")
    expect tab.count(css("dialog[open]")) == 0 and stored_save(tab) == saved
  }

  tab.click("Sill")
  wait(3s)
  tab.reload()
  tab.click("Nursery")
  expect sleepers(tab) == ["Mabel"] and condition(tab)[0] == "60"
  click_all(tab, ["Sill", "Skip to night", "Go to the nursery"])
  expect condition(tab)[0] == "59"
}

test "a full frame leaves only the compost for a plant that's potted over" {
  set_time_limit(2m)
  tab = open_tab("/")
  click_all(tab, ["Nursery", "Sow wild seed instead"])
  for name in ["Nipper", "Basil", "Vesta", "Gulliver", "Posy", "Audrey"] {
    tab.click("Rest {name}")
  }

  click_all(tab, ["Keep Dido", "Replace Mabel"])
  expect tab.is_disabled("To the cold frame")
    and tab.has_text(css(".fate"), "The cold frame is full.")
  tab.click("To the compost")
  expect tab.count(css("[data-plant='3']")) == 0 and sleepers(tab).size == 6
}

test "each sleeper is drawn in its own place, with its worn leaves" {
  set_time_limit(1m)
  tab = open_tab("/")
  tab.double_click("Tickle")
  click_all(tab, [
    "Nursery", "Rest Darwin", "Rest Audrey", "Rest Mabel", "Wake Darwin", "Use empty pot 1",
  ])
  expect tab.texts(css(".bays .chalk")) == ["Audrey", "Mabel"]
  expect tab.count(css(".bays .sleeper")) == 2 and tab.count(css(".bays .hollow")) == 4
  expect tab.count(css(".bays .scar")) == 1 and tab.count(css("[data-place='1'] .scar")) == 1
}
