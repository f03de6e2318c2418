import test_tabs { css, open_tab, wait }

with test_tabs

test "the day waits for the window to be opened, and stands still while it's paused" {
  tab = open_tab("/")
  tab.set_frame_rate(5)
  wait(5s)
  expect tab.texts(css(".outlook")) == ["Shower in 22 s"]
  tab.click("Open the window")
  wait(2500ms)
  expect tab.texts(css(".outlook")) == ["Shower in 20 s"]
  tab.click("Pause")
  wait(10s)
  expect tab.texts(css(".outlook")) == ["Shower in 20 s"]
  tab.click("Resume")
  tab.click("Faster")
  wait(2200ms)

  // That is 2.5 seconds, and then 2.2 at three times the speed.
  expect tab.texts(css(".outlook")) == ["Shower in 13 s"]
}
