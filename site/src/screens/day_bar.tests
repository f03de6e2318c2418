import test_tabs { css, open_tab, wait }

with test_tabs

test "the day waits for the window to be opened, and stands still while it's paused" {
  tab = open_tab("/")
  tab.set_frame_rate(5)
  wait(5s)
  expect tab.texts(css(".outlook")) == ["Shower in 22 s"]
  tab.click("Open the window")
  wait(2500ms)
  expect tab.texts(css(".outlook")) == ["Shower in 20 s"]
  tab.click("Pause")
  wait(10s)
  expect tab.texts(css(".outlook")) == ["Shower in 20 s"]
  tab.click("Resume")
  tab.click("Faster")
  wait(2200ms)

  // That is 2.5 seconds, and then 2.2 at three times the speed.
  expect tab.texts(css(".outlook")) == ["Shower in 13 s"]
}

test "skipping a paused day leaves the next morning running" {
  tab = open_tab("/")
  tab.click("Open the window")
  tab.click("Pause")
  tab.click("Skip to night")
  tab.click("Back to the sill")
  expect tab.is_enabled("Tickle") and tab.is_disabled("Skip to night")
}

test "the day's line marks the rain where it falls" {
  tab = open_tab("/")
  style = tab.attribute(css(".timeline .wet"), "style") else ""
  expect style.contains("left: 55%") and style.contains("width: 30%")
}
