import test_tabs { css, open_tab, wait }

with test_tabs

test "the keys work on the sill alone, and one that's held down tickles once" {
  tab = open_tab("/")
  tab.press("2")
  tab.key_down("t")
  tab.key_repeat("t")
  tab.key_up("t")
  expect tab.texts(css(".lens h2")) == ["Darwin"] and tab.texts(css(".charge")) == ["10.0 µC"]
  tab.press("u")
  tab.press("4")
  tab.press("u")
  tab.press("t")
  expect tab.count(css(".canopy")) == 1 and tab.count(css("[data-pot='1'] .canopy")) == 1
  tab.click("Shows")
  tab.press("p")
  tab.click("Sill")
  expect tab.is_visible("Open the window")
  tab.press("p")
  expect tab.is_visible("Pause")
}

test "F speeds the day up, even if it's pressed in the morning, and slows it again" {
  tab = open_tab("/")
  tab.set_frame_rate(5)
  tab.press("f")
  tab.press("p")
  expect tab.attribute("Faster", "aria-pressed") == "true"
  wait(2200ms)
  expect tab.texts(css(".outlook")) == ["Shower in 16 s"]
  tab.press("f")
  expect tab.attribute("Faster", "aria-pressed") == "false"
  wait(2s)
  expect tab.texts(css(".outlook")) == ["Shower in 14 s"]
}
