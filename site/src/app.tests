import test_tabs { css, open_blank_tab, open_tab, wait }
import ./helpers { click_all, in_pot, stored_save }

with test_tabs

test "a first day goes as README.md says" {
  set_time_limit(2m)
  tab = open_tab("/")
  tab.set_frame_rate(4)
  expect tab.texts(css(".energy")) == ["60 energy", "60 energy", "60 energy"]
  tab.click("Tickle")
  expect tab.texts(css(".charge")) == ["10.0 µC"]
  wait(10s)
  tab.double_click("Tickle")
  expect tab.is_visible("Middle leaf, 3 snaps left") and tab.is_visible("55 energy")
  click_all(tab, ["Nursery", "Pick Audrey", "Pick Mabel", "Cross Audrey and Mabel"])
  expect tab.count(css(".tray [data-plant]")) == 6
  click_all(tab, ["Keep Dido", "Use empty pot 4", "Sill", "Moss for Audrey", "Umbrella for Darwin"])
  expect in_pot(tab, 0) == "Audrey, 35 energy, Moss draws spiders"
  expect tab.texts(css(".outlook")) == ["Shower in 22 s"]
  click_all(tab, ["Open the window", "Skip to night"])
  expect tab.texts(css("td:first-child")) == ["Audrey", "Darwin", "Mabel", "Dido"]
  tab.click("Back to the sill")
  expect tab.is_visible("Spring, day 2 of 4")
}

test "every screen fits a phone" {
  set_time_limit(1m)
  tab = open_tab("/")
  tab.resize(360, 740)
  tab.click("Nursery")
  tab.click("Sow wild seed instead")
  for name in ["Audrey", "Dido", "Gulliver"] { tab.click("Rest {name}") }
  for title in ["Sill", "Nursery", "Shows", "Field guide"] {
    tab.click(title)
    expect not tab.overflows_horizontally(css("html"))
  }
}

// The browser cancels a touch when it takes it for a scroll.
test "a touch that's canceled makes no move, wherever it began" {
  set_time_limit(2m)
  tab = open_blank_tab()
  tab.add_touch_screen()
  tab.resize(390, 4000)
  tab.visit("/")
  tab.click(each("Sill", "Nursery", "Field guide"))
  (shown, saved) = (tab.screen(), stored_save(tab))
  for box in tab.bounding_boxes(css("button, input, [data-hair], [data-leaf]")) {
    tab.finger_down(css("html"), box.x + box.width / 2.0, box.y + box.height / 2.0)
    tab.cancel_touch()
  }

  expect stored_save(tab) == saved and tab.screen() == shown
}

test "nothing that's clicked at random breaks the page" {
  set_time_limit(3m)
  tab = open_tab("/")
  tab.set_frame_rate(4)
  tab.run_random_steps(60)
  expect tab.is_visible("The Flytrap Counts")
}
