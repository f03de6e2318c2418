// Saves that earlier versions of the page wrote. No other tests go by way of the old storage area.
import json
import test_tabs { BrowserTab, css, open_blank_tab, wait }
import ../helpers {
  click_all, condition, save_key, save_of, sleepers, stored_save, unreadable_warning,
}
import ../rules/garden { Garden }

with test_tabs

// The page used to save in :local, from where a killed browser could lose it.
fn open_with_old(saved_text: Str) -> BrowserTab {
  tab = open_blank_tab()
  tab.store(:local, save_key, saved_text)
  tab.visit("/")
  tab
}

// The game wrote these before it had a cold frame. Don't write them afresh.
const old_morning: Str = embed "old_saves/morning.json"
const old_midday: Str = embed "old_saves/midday.json"

test "a game that was saved before the cold frame opens as it was" {
  set_time_limit(1m)
  is_midday = each(false, true)
  tab = open_with_old(if is_midday { old_midday } else { old_morning })
  expect not tab.is_visible(unreadable_warning)
  if not is_midday {
    expect tab.texts(css(".night-news li")) == [
      "Audrey grew 1 new leaf.",
      "Darwin ran out of energy, and has died.",
      "Posy grew 2 new leaves.",
    ]
    tab.click("Back to the sill")
  }

  expect tab.is_visible("Resume") == is_midday
  expect tab.texts(css(".name")) == ["Audrey", "Mabel", "Posy"]
  expect tab.texts(css(".energy")).join(", ")
    == (if is_midday {
      "68 energy, 26 energy, 93 energy"
    } else {
      "68 energy, 30 energy, 100 energy"
    })

  expect tab.is_visible("Left leaf, 3 snaps left") and tab.is_visible("Middle leaf, 1 snap left")
  tab.click("Shows")
  expect tab.texts(css("[data-season=spring] .who"))[1] == "Posy, with 54"
  tab.click("Nursery")
  expect tab.texts(css(".tray h3")).sorted() == ["Basil", "Dido", "Gulliver", "Nipper", "Vesta"]
  expect tab.has_text(css(".frame-status"), "0 of 6 asleep.") and tab.count(css(".drowsy")) == 0
}

// The game wrote this before it had undo. Don't write it afresh.
const old_sleepers: Str = embed "old_saves/sleepers.json"

test "a game that was saved before undo opens with its sleepers" {
  set_time_limit(1m)
  tab = open_with_old(old_sleepers)
  expect tab.texts(css(".name")) == ["Darwin"] and tab.is_visible("Honey draws flies")
  tab.click("Nursery")
  expect sleepers(tab) == ["Audrey", "Mabel"]
  expect condition(tab) == ["55", "4 · 3 · 4", "60", "4 · 4 · 4"]
}

// Darwin has honey, and Audrey is asleep.
fn old_honey_and_sleeper() -> Text {
  var played = Garden(1)
  played.set_lure(1, :honey)
  played.rest(0)
  save_of(json.encode(played))
}

test "an old save opens as it was, and never comes back over a later one" {
  set_time_limit(2m)
  tab = open_with_old(old_honey_and_sleeper())
  tab.set_frame_rate(4)
  expect tab.texts(css("[data-card='1'] .luring")) == ["Honey draws flies"]
  tab.click("Nursery")
  expect sleepers(tab) == ["Audrey"]
  expect condition(tab)[0] == "60"
  tab.click("Rest Mabel")
  tab.reload()
  wait(2s)
  tab.click("Nursery")
  expect sleepers(tab) == ["Audrey", "Mabel"]
  click_all(tab, ["Field guide", "Start a new sill", "Start over"])
  tab.reload()
  expect tab.texts(css(".name")) == ["Audrey", "Darwin", "Mabel"]

  // Not even over one that can't be read, since it would give back every snap used since.
  tab.store(:unsent, save_key, "damaged")
  tab.reload()
  wait(2s)
  expect tab.is_visible(unreadable_warning) and not tab.is_visible("Honey draws flies")
  expect stored_save(tab) == "damaged"
}

test "an old save doesn't take a tab's sill back when the current save is removed" {
  set_time_limit(1m)
  tab = open_with_old(old_honey_and_sleeper())
  tab.click("Moss for Mabel")
  tab.store(:unsent, save_key, none)
  expect tab.texts(css(".luring")) == ["Honey draws flies", "Moss draws spiders"]
}

test "an old save opens even if there's no room to copy it" {
  set_time_limit(1m)
  tab = open_blank_tab()
  tab.store(:local, save_key, old_honey_and_sleeper())
  tab.set_storage_full(true)
  tab.set_frame_rate(4)
  tab.visit("/")
  wait(2s)
  tab.reload()
  expect tab.texts(css(".name")) == ["Darwin", "Mabel"] and tab.is_visible("Honey draws flies")
}

test "an old save that can't be read is told of until the next move, and is kept" {
  set_time_limit(1m)
  bad = old_honey_and_sleeper().first_bytes(200)
  tab = open_with_old(bad)
  tab.set_frame_rate(4)
  wait(3s)
  expect tab.is_visible(unreadable_warning) and stored_save(tab) is none
  tab.click("Moss for Audrey")
  expect not tab.is_visible(unreadable_warning)
  tab.reload()
  expect tab.is_visible("Moss draws spiders") and not tab.is_visible(unreadable_warning)
  expect tab.stored(:local, save_key) == bad
}
