import test_tabs { css, open_tab, wait }
import ../helpers { open_with, saved_sill }
import ../rules/helpers as rules { play_day }

with test_tabs

test "a day on the page ends just as the rules say, whether it's watched or skipped" {
  var played = Garden(3)
  played.set_lure(0, :moss)
  tab = open_with(played)
  tab.set_frame_rate(5)
  tab.click("Open the window")
  wait(3s)
  tab.reload()
  tab.click("Skip to night")

  _ = play_day(edit played)
  expect saved_sill(tab) == played
}

test "a tickle while the day runs is one touch, on the leaf that's under the lens" {
  tab = open_tab("/")
  tab.set_frame_rate(5)
  tab.click("Darwin")
  tab.click("Open the window")
  tab.click("Tickle")
  played = saved_sill(tab)
  tickles = played.pots
    .filter_map(it => it.plant)
    .map(
      host => host.leaves.map(
        it => it.log.count(entry => entry.event is :touch(touch) and touch.cause == :tickle)
      )
    )
  expect played.clock is not none and tickles == [[0, 0, 0], [0, 1, 0], [0, 0, 0]]
}

test "a sill where everything has died can start again from wild seed" {
  set_time_limit(1m)
  var played = Garden(1)
  while played.pots.any(it => it.plant is not none) {
    played.open_window()
    for _ in 0..1500 {
      for pot in 0..3 {
        for leaf in 0..3 { played.tickle(pot, leaf, 0) }
      }

      played.advance()
    }

    played.run_until_night()
  }

  tab = open_with(played)
  tab.click("Back to the sill")
  expect tab.has_text(css(".advice"), "The sill is bare.")
  tab.click("Open the window")
  tab.click("Skip to night")
  expect tab.is_visible("The sill was empty today.")
  tab.click("Go to the nursery")
  tab.click("Sow wild seed instead")
  tab.click("Keep Dido")
  tab.click("Use empty pot 2")
  tab.click("Sill")
  expect tab.texts(css(".name")) == ["Dido"] and tab.texts(css(".lens h2")) == ["Dido"]
}
