import test_tabs { css, open_tab }

with test_tabs

test "the keys work on the sill alone, and one that's held down tickles once" {
  tab = open_tab("/")
  tab.press("2")
  tab.key_down("t")
  tab.key_repeat("t")
  tab.key_up("t")
  expect tab.texts(css(".lens h2")) == ["Darwin"] and tab.texts(css(".charge")) == ["10.0 µC"]
  tab.press("u")
  tab.press("4")
  tab.press("u")
  tab.press("t")
  expect tab.count(css(".canopy")) == 1 and tab.count(css("[data-pot='1'] .canopy")) == 1
  tab.click("Shows")
  tab.press("p")
  tab.click("Sill")
  expect tab.is_visible("Open the window")
  tab.press("p")
  expect tab.is_visible("Pause")
}
