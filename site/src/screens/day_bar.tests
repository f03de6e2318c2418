import test_tabs { css, open_tab, wait }
import ../helpers { advice_shown }

with test_tabs

test "the day waits for the window to be opened, and stands still while it's paused" {
  tab = open_tab("/")
  tab.set_frame_rate(5)
  wait(5s)
  expect tab.texts(css(".outlook")) == ["Shower in 22 s"]
  tab.click("Open the window")
  wait(2500ms)
  expect tab.texts(css(".outlook")) == ["Shower in 20 s"]
  tab.click("Pause")
  wait(10s)
  expect tab.texts(css(".outlook")) == ["Shower in 20 s"]
  tab.click("Resume")
  tab.click("Faster")
  wait(2200ms)

  // That is 2.5 seconds, and then 2.2 at three times the speed.
  expect tab.texts(css(".outlook")) == ["Shower in 13 s"]
}

test "skipping a paused day leaves the next morning running" {
  tab = open_tab("/")
  tab.click("Open the window")
  tab.click("Pause")
  tab.click("Skip to night")
  tab.click("Back to the sill")
  expect tab.is_enabled("Tickle") and tab.is_disabled("Skip to night")
}

test "the day's line marks the rain where it falls" {
  tab = open_tab("/")
  style = tab.attribute(css(".timeline .wet"), "style") else ""
  expect style.contains("left: 55%") and style.contains("width: 30%")
}

test "the outlook counts a shower down, and the advice turns to the leaves once it's over" {
  set_time_limit(2m)
  tab = open_tab("/")
  tab.set_frame_rate(5)
  tab.click("Open the window")
  wait(25500ms)
  expect tab.texts(css(".outlook")) == ["Shower for 9 s more"]
  wait(10s)
  expect tab.texts(css(".outlook")) == ["Dry until night"]
  expect advice_shown(tab)
    == "Pick any leaf to watch it. If an insect has nearly set one off, a tickle will finish the job."
}
