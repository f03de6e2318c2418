// Undo, as a player uses it.
import json
import test_tabs { BrowserTab, css, open_tab }
import ../helpers {
  click_all, condition, in_pot, save_key, save_of, skip_day, sleepers, stored_save,
}
import ../rules/garden { Garden }

with test_tabs

fn offer(tab: BrowserTab) -> Text { tab.texts(css(".undo button")).join(", ") }

fn in_place(tab: BrowserTab, place: Int) -> Text {
  tab.texts(css(".cold-frame .bench > :nth-child({place + 1}) h3")).join(", ")
}

test "a rested plant comes back with its lure and umbrella, and can be crossed" {
  set_time_limit(2m)
  tab = open_tab("/")
  click_all(tab, ["Honey for Darwin", "Umbrella for Darwin", "Nursery", "Rest Darwin"])
  tab.click("Undo resting Darwin")
  expect sleepers(tab).is_empty() and offer(tab) == ""
  expect tab.is_visible("Darwin is back on the sill.")
  tab.click("Sill")
  expect in_pot(tab, 1) == "Darwin, 60 energy, Honey draws flies"
  expect tab.count(css("[data-pot='1'] .canopy")) == 1
  click_all(tab, ["Nursery", "Pick Darwin", "Pick Audrey", "Cross Audrey and Darwin"])
  expect tab.texts(css(".pick")) == ["Pick · 40 energy", "Pick · 40 energy", "Pick · 60 energy"]
}

test "only the latest move is undone, and only once" {
  set_time_limit(2m)
  tab = open_tab("/")
  click_all(tab, ["Nursery", "Rest Audrey", "Rest Mabel"])
  expect offer(tab) == "Undo resting Mabel"
  tab.click("Undo resting Mabel")
  expect sleepers(tab) == ["Audrey"] and offer(tab) == ""
  tab.click("Sill")
  expect in_pot(tab, 2) == "Mabel, 60 energy, No lure set out"
}

test "undo doesn't move the lens" {
  set_time_limit(1m)
  tab = open_tab("/")
  click_all(tab, ["Mabel", "Nursery", "Rest Darwin", "Undo resting Darwin", "Sill"])
  expect tab.texts(css(".lens h2")) == ["Mabel"]
}

test "a woken plant goes back to its place, as drowsy as it was" {
  set_time_limit(2m)
  tab = open_tab("/")
  click_all(tab, ["Nursery", "Rest Audrey"])
  skip_day(tab)
  expect offer(tab) == ""
    and condition(tab)[0] == "59"
    and tab.count(css(".cold-frame .drowsy")) == 1
  click_all(tab, ["Wake Audrey", "Use empty pot 4", "Undo waking Audrey"])
  expect in_place(tab, 0) == "Audrey" and tab.is_visible("Audrey is back in the cold frame.")
  expect condition(tab)[0] == "59" and tab.count(css(".cold-frame .drowsy")) == 1
  tab.click("Sill")
  expect in_pot(tab, 3) == ""
}

test "a swap in a full frame is undone, even after a move that's refused" {
  set_time_limit(2m)
  tab = open_tab("/")
  click_all(tab, ["Honey for Darwin", "Nursery", "Sow wild seed instead"])
  names: List<Text> = ["Nipper", "Dido", "Basil", "Vesta", "Gulliver", "Posy"]
  for name in names { tab.click("Rest {name}") }
  expect offer(tab) == ""
  click_all(tab, ["Wake Dido", "Swap with Darwin", "Rest Mabel"])
  expect tab.is_visible("The cold frame is full.")
  tab.click("Undo waking Dido")
  expect sleepers(tab) == names and condition(tab)[2] == "25"
  tab.click("Sill")
  expect in_pot(tab, 1) == "Darwin, 60 energy, Honey draws flies"
}

test "the offer outlasts a no and another screen, and a composted sleeper comes back for good" {
  set_time_limit(2m)
  tab = open_tab("/")
  click_all(tab, ["Nursery", "Rest Audrey", "Rest Mabel", "Compost Audrey", "Cancel"])
  expect offer(tab) == "Undo resting Mabel"
  click_all(tab, ["Compost Audrey", "Compost"])
  expect sleepers(tab) == ["Mabel"]
  click_all(tab, ["Shows", "Nursery", "Undo composting Audrey"])
  expect in_place(tab, 0) == "Audrey" and condition(tab)[..2] == ["60", "4 · 4 · 4"]
  tab.reload()
  tab.click("Nursery")
  expect in_place(tab, 0) == "Audrey" and condition(tab)[..2] == ["60", "4 · 4 · 4"]
}

test "a sowing ends the offer, and so does a reload" {
  set_time_limit(2m)
  tab = open_tab("/")
  click_all(tab, ["Nursery", "Rest Darwin", "Sow wild seed instead"])
  expect offer(tab) == ""
  tab.click("Rest Mabel")
  tab.reload()
  tab.click("Nursery")
  expect offer(tab) == "" and sleepers(tab) == ["Darwin", "Mabel"]
}

test "opening the window ends the offer" {
  set_time_limit(2m)
  tab = open_tab("/")
  click_all(tab, ["Nursery", "Rest Audrey", "Compost Audrey", "Compost"])
  click_all(tab, ["Sill", "Open the window", "Nursery"])
  expect offer(tab) == ""
  click_all(tab, ["Sill", "Skip to night", "Go to the nursery"])
  expect offer(tab) == "" and sleepers(tab).is_empty()
}

test "a new sill ends the offer" {
  set_time_limit(2m)
  tab = open_tab("/")
  click_all(tab, [
    "Nursery", "Rest Audrey", "Field guide", "Start a new sill", "Start over", "Nursery",
  ])
  expect offer(tab) == ""
}

test "an undo that needs a third umbrella says so, changes nothing, and can be tried again" {
  set_time_limit(2m)
  tab = open_tab("/")
  click_all(tab, ["Umbrella for Darwin", "Nursery", "Rest Darwin"])
  click_all(tab, ["Sill", "Umbrella for Audrey", "Umbrella for Mabel", "Nursery"])
  saved = stored_save(tab)
  tab.click("Undo resting Darwin")
  expect tab.has_text(css(".toast"), "That plant had an umbrella, and both are up now.")
  expect sleepers(tab) == ["Darwin"] and stored_save(tab) == saved
  click_all(tab, ["Sill", "Umbrella for Mabel", "Nursery", "Undo resting Darwin", "Sill"])
  expect tab.count(css(".canopy")) == 2 and tab.count(css("[data-pot='1'] .canopy")) == 1
}

// The first tab has rested Darwin, and the second is in the nursery.
fn two_tabs() -> (BrowserTab, BrowserTab) {
  (first, second) = (open_tab("/"), open_tab("/"))
  second.click("Nursery")
  click_all(first, ["Nursery", "Rest Darwin"])
  expect offer(first) == "Undo resting Darwin" and offer(second) == ""
  (first, second)
}

test "another tab's move ends the offer, even one that it has undone" {
  set_time_limit(3m)
  presses: List<List<Str>> = [
    ["Sow wild seed instead"],
    ["Rest Mabel"],
    ["Rest Mabel", "Undo resting Mabel"],
    ["Sill", "Open the window"],
    ["Field guide", "Start a new sill", "Start over"],
  ]
  chosen = each(0..presses.size)
  (first, second) = two_tabs()
  click_all(second, presses[chosen])
  expect offer(first) == ""
}

test "another tab's tickles and lures leave the offer standing, and aren't undone with it" {
  set_time_limit(2m)
  (first, second) = two_tabs()
  click_all(second, ["Sill", "Moss for Audrey"])
  second.double_click("Tickle")
  first.click("Undo resting Darwin")
  expect in_pot(second, 0) == "Audrey, 55 energy, Moss draws spiders"
  expect in_pot(second, 1) == "Darwin, 60 energy, No lure set out"
}

test "an undo is refused in a tab that hasn't heard of a later save" {
  set_time_limit(2m)
  tab = open_tab("/")
  click_all(tab, ["Nursery", "Rest Darwin"])
  later = save_of(json.encode(Garden(1)))
  tab.store(:unsent, save_key, later, is_heard: false)
  tab.click("Undo resting Darwin")
  expect tab.is_visible("That move can no longer be undone.") and offer(tab) == ""
  expect stored_save(tab) == later
}

test "a move that couldn't be saved can still be undone" {
  set_time_limit(2m)
  tab = open_tab("/")
  click_all(tab, ["Honey for Darwin", "Nursery"])
  tab.set_storage_full(true)
  click_all(tab, ["Rest Audrey", "Rest Mabel", "Undo resting Mabel"])
  expect sleepers(tab) == ["Audrey"]
}
