import test_tabs { css, open_blank_tab, open_tab, wait }
import ./helpers { stored_save }

with test_tabs

test "the day waits for the window to be opened, and stands still while it's paused" {
  tab = open_tab("/")
  tab.set_frame_rate(5)
  wait(5s)
  expect tab.texts(css(".outlook")) == ["Shower in 22 s"]
  tab.click("Open the window")
  wait(2500ms)
  expect tab.texts(css(".outlook")) == ["Shower in 20 s"]
  tab.click("Pause")
  wait(10s)
  expect tab.texts(css(".outlook")) == ["Shower in 20 s"]
  tab.click("Resume")
  tab.click("Faster")
  wait(2200ms)

  // That is 2.5 seconds, and then 2.2 at three times the speed.
  expect tab.texts(css(".outlook")) == ["Shower in 13 s"]
}

test "the advice leads a newcomer from a tickle to the nursery" {
  set_time_limit(1m)
  tab = open_tab("/")
  expect tab.has_text(css(".advice"), "Tickle one once")
  tab.double_click("Tickle")
  expect tab.has_text(css(".advice"), "Spring brings spiders, so set out some moss.")
  tab.click("Moss for Audrey")
  expect tab.has_text(css(".advice"), "Now open the window")
  tab.click("Open the window")
  expect tab.has_text(css(".advice"), "two umbrellas")
  tab.click("Skip to night")
  tab.click("Back to the sill")
  expect tab.has_text(
    css(".advice"),
    "The Spring Show is in 2 days, and wants a plant that catches spiders",
  )
}

test "the keys work on the sill alone, and one that's held down tickles once" {
  tab = open_tab("/")
  tab.press("2")
  tab.key_down("t")
  tab.key_repeat("t")
  tab.key_up("t")
  expect tab.texts(css(".lens h2")) == ["Darwin"] and tab.texts(css(".charge")) == ["10.0 µC"]
  tab.press("u")
  tab.press("4")
  tab.press("u")
  tab.press("t")
  expect tab.count(css(".canopy")) == 1 and tab.count(css("[data-pot='1'] .canopy")) == 1
  tab.click("Shows")
  tab.press("p")
  tab.click("Sill")
  expect tab.is_visible("Open the window")
  tab.press("p")
  expect tab.is_visible("Pause")
}

test "the field guide gives each insect's figures" {
  tab = open_tab("/")
  tab.click("Field guide")
  expect tab.texts(css("[data-insect=beetle] dd")) == ["1.32 s", "0.88 s", "24 energy", "Autumn"]
  expect tab.texts(css("[data-insect=fly] dd")) == ["0.30 s", "0.38 s", "20 energy", "Summer"]
  expect tab.texts(css("[data-insect=gnat] dd")) == ["0.32 s", "1.20 s", "1 energy", "Summer"]
  expect tab.texts(css("[data-insect=moth] dd")) == ["0.60 s", "0.36 s", "22 energy", "Summer"]
  expect tab.texts(css("[data-insect=spider] dd")) == ["0.72 s", "0.50 s", "18 energy", "Spring"]
}

test "starting over needs a yes, and lasts through a reload" {
  tab = open_tab("/")
  tab.double_click("Tickle")
  tab.click("Field guide")
  tab.click("Start a new sill")
  tab.press("escape")
  tab.click("Sill")
  expect tab.is_visible("55 energy")
  tab.click("Field guide")
  tab.click("Start a new sill")
  tab.click("Start over")
  expect tab.is_visible("Middle leaf, 4 snaps left")
  tab.reload()
  expect tab.texts(css(".energy")) == ["60 energy", "60 energy", "60 energy"]
}

test "every screen fits a phone" {
  set_time_limit(1m)
  tab = open_tab("/")
  tab.resize(360, 740)
  tab.click("Nursery")
  tab.click("Sow wild seed instead")
  for name in ["Audrey", "Dido", "Gulliver"] { tab.click("Rest {name}") }
  for title in ["Sill", "Nursery", "Shows", "Field guide"] {
    tab.click(title)
    expect not tab.overflows_horizontally(css("html"))
  }
}

// The browser cancels a touch when it takes it for a scroll.
test "a touch that's canceled makes no move, wherever it began" {
  set_time_limit(2m)
  tab = open_blank_tab()
  tab.add_touch_screen()
  tab.resize(390, 4000)
  tab.visit("/")
  tab.click(each("Sill", "Nursery", "Field guide"))
  (shown, saved) = (tab.screen(), stored_save(tab))
  for box in tab.bounding_boxes(css("button, input, [data-hair], [data-leaf]")) {
    tab.finger_down(css("html"), box.x + box.width / 2.0, box.y + box.height / 2.0)
    tab.cancel_touch()
  }

  expect stored_save(tab) == saved and tab.screen() == shown
}

test "nothing that's clicked at random breaks the page" {
  set_time_limit(3m)
  tab = open_tab("/")
  tab.set_frame_rate(4)
  tab.run_random_steps(60)
  expect tab.is_visible("The Flytrap Counts")
}
