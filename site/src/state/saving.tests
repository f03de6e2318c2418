import json
import test_tabs { BrowserTab, css, open_tab, wait }
import ../helpers {
  charge, click_all, open_save, open_with, save_key, save_warning, saved_sill, stored_save,
  unreadable_warning,
}
import ../rules/dice { Dice }
import ../rules/seasons { day_length }
import ../rules/ticks { per_second }

with test_tabs

test "a reload doesn't give back a snap, or lose a lure or an umbrella" {
  tab = open_tab("/")
  tab.click("Honey for Darwin")
  tab.click("Umbrella for Mabel")
  tab.double_click("Tickle")
  tab.reload()
  expect tab.is_visible("Middle leaf, 3 snaps left") and tab.is_visible("55 energy")
  expect tab.is_visible("Honey draws flies") and tab.count(css("[data-pot='2'] .canopy")) == 1
}

test "a reload doesn't give a second sowing, or bring back a seedling that was potted" {
  tab = open_tab("/")
  tab.click("Nursery")
  tab.click("Sow wild seed instead")
  tab.reload()
  tab.click("Nursery")
  expect tab.is_disabled("Sow wild seed instead")
  tab.click("Keep Dido")
  tab.click("Use empty pot 4")
  tab.reload()
  expect tab.texts(css(".name")) == ["Audrey", "Darwin", "Mabel", "Dido"]
}

test "a reload doesn't undo a cross, or bring back a report that has been read" {
  set_time_limit(1m)
  tab = open_tab("/")
  tab.click("Nursery")
  click_all(tab, ["Pick Audrey", "Pick Mabel", "Cross Audrey and Mabel"])
  tab.reload()
  expect tab.texts(css(".energy")) == ["40 energy", "60 energy", "40 energy"]
  expect saved_sill(tab).tray.seedlings.size == 6
  tab.click("Open the window")
  tab.click("Skip to night")
  expect tab.is_visible("Night falls")
  tab.click("Back to the sill")
  tab.reload()
  expect not tab.is_visible("Night falls")
}

test "a day that's reloaded waits, paused, where it had got to" {
  tab = open_tab("/")
  tab.set_frame_rate(5)
  tab.click("Open the window")
  wait(5500ms)
  tab.reload()
  wait(3s)
  expect tab.is_visible("Resume") and tab.texts(css(".outlook")) == ["Shower in 17 s"]
}

fn ticks_later(start: Garden, ticks: Int) -> Garden {
  var later = copy start
  for _ in 0..ticks { later.advance() }
  later
}

// A moment just after a whole second, when a trap is about to snap.
fn just_before_a_snap() -> Garden {
  for seed in 0..20 {
    var played = Garden(u32(seed))
    played.open_window()
    played = ticks_later(played, 2)
    while played.clock is not none and played.snaps_today() == 0 {
      if ticks_later(played, 15).snaps_today() > 0 { return played }
      played = ticks_later(played, per_second)
    }
  }

  panic("no trap snapped early in a second")
}

test "a reload doesn't give back a snap that an insect or the rain has only just used" {
  tab = open_with(just_before_a_snap())
  tab.set_frame_rate(10)
  tab.click("Resume")
  wait(700ms)
  energies = tab.texts(css(".energy"))
  expect energies != ["60 energy", "60 energy", "60 energy"]
  tab.reload()
  expect tab.texts(css(".energy")) == energies
}

test "a day is still saved each second while night waits for a trap" {
  var played = Garden(1)
  played.open_window()
  played = ticks_later(played, day_length - 30)

  // That shuts a trap with nothing in it, and has it digest for seven seconds.
  number = played.pots[1].plant?.leaves.find_where(it => it.is_free())
  for _ in 0..30 {
    played.tickle(1, number else panic("no leaf is free"), 0)
    played.advance()
  }

  tab = open_with(played)
  tab.set_frame_rate(10)
  tab.click("Resume")
  wait(4300ms)
  expect 3 * per_second <= age_of(saved_sill(tab)) - age_of(played) <= 5 * per_second
}

fn age_of(sill: Garden) -> Int { sill.pots[1].plant?.leaves[0].now else panic("it has died") }

test "two tabs share one sill, and only the one that was last played in runs the day" {
  (first, second) = (open_tab("/"), open_tab("/"))
  first.set_frame_rate(5)
  second.set_frame_rate(5)
  first.double_click("Tickle")
  second.click("Open the window")
  wait(2s)
  expect second.is_visible("Middle leaf, 3 snaps left")
  expect first.is_visible("Resume") and second.is_visible("Pause")
  first.click("Resume")
  wait(2s)
  expect first.is_visible("Pause") and second.is_visible("Resume")
}

test "a tab keeps its sill when the save is removed, and saves it at the next move" {
  tab = open_tab("/")
  tab.click("Honey for Darwin")
  tab.store(:unsent, save_key, none)
  tab.click("Moss for Audrey")
  expect saved_sill(tab).pots.map(it => it.lure) == [:moss, :honey, none, none]
}

test "a save that's damaged, or has been given extra snaps, starts a new game" {
  var played = Garden(1)
  played.set_lure(0, :moss)
  text = json.encode(Save { garden: played })
  expect open_save(text).is_visible("Moss draws spiders")
  for bad in [text.first_bytes(200), text.replace(`"snaps_left":4`, `"snaps_left":9`)] {
    tab = open_save(bad)
    expect tab.is_visible("Middle leaf, 4 snaps left") and not tab.is_visible("Moss draws spiders")
  }
}

test "a reload doesn't bring back a charge that has faded" {
  tab = open_tab("/")
  tab.set_frame_rate(4)
  tab.click("Tickle")
  wait(10s)
  expect tab.texts(css(".charge")) == ["0.0 µC"]
  tab.reload()
  tab.click("Tickle")
  expect tab.texts(css(".energy")) == ["60 energy", "60 energy", "60 energy"]
}

// A page takes seconds to open, so this draws ten mornings and not the usual two hundred.
test "a morning never comes back with more charge, or with a trap closed again" {
  set_time_limit(3m)
  (tickles, is_reloaded) = (each(1..=5), each(true, false))
  var dice = Dice(tickles)
  (tab, other) = (open_tab("/"), open_tab("/"))
  tab.set_frame_rate(4)
  other.hide()
  for _ in 0..tickles {
    tab.click("Tickle")
    wait(250ms * dice.between(0, 6))
  }

  wait(1s * dice.between(0, 6))
  (held, closed) = (charge(tab), closed_in(tab))
  (energies, scars) = (tab.texts(css(".energy")), tab.count(css(".scene .scar")))
  back = if is_reloaded { tab } else { other }
  if is_reloaded { back.reload() } else { back.show() }
  expect charge(back) <= held and closed_in(back) <= closed
  expect back.texts(css(".energy")) == energies and back.count(css(".scene .scar")) == scars
}

fn closed_in(tab: BrowserTab) -> Int { tab.count(css(".scene .trap:not(.open)")) }

test "a player whose save can't be read is told so" {
  expect open_save(json.encode(Save { garden: Garden(1) }).first_bytes(200))
    .is_visible(unreadable_warning)
}

test "a save that can't be read is only replaced by a move that's made after a warning" {
  set_time_limit(1m)
  var played = Garden(1)
  played.set_lure(0, :moss)
  good = json.encode(Save { garden: played })
  bad = each(
    good.first_bytes(good.size - 1),
    good.replace(`"snaps_left":4`, `"snaps_left":5`),
    good.replace("moss", "a later version's lure"),
  )

  // It's there when the page opens, or another tab writes it in the middle of a day.
  is_there_first = each(false, true)
  tab = open_save(if is_there_first { bad } else { good })
  tab.set_frame_rate(4)
  if not is_there_first {
    tab.click("Open the window")
    expect not tab.is_visible(unreadable_warning)
    tab.store(:unsent, save_key, bad)
  }

  wait(3s)
  expect stored_save(tab) == bad
  expect tab.is_visible(unreadable_warning)
  tab.click("Honey for Darwin")
  expect saved_sill(tab).pots[1].lure == :honey and not tab.is_visible(unreadable_warning)
  expect tab.stored(:unsent, "{save_key}.unread") == bad
}

test "a warning that's dismissed only comes back once a save has worked and another has failed" {
  set_time_limit(1m)
  tab = open_tab("/")
  tab.set_storage_full(true)
  tab.click("Honey for Darwin")
  expect tab.is_visible(save_warning)
  click_all(tab, ["OK", "Moss for Audrey"])
  expect not tab.is_visible(save_warning)
  tab.set_storage_full(false)
  tab.click("Apple for Mabel")
  tab.set_storage_full(true)
  tab.click("Umbrella for Mabel")
  expect tab.is_visible(save_warning) and tab.count(css(".canopy")) == 1
  tab.reload()
  expect tab.texts(css(".luring"))
    == ["Moss draws spiders", "Honey draws flies", "Apple draws beetles"]
  expect tab.count(css(".canopy")) == 0
}
