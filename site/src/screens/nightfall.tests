// A press that was meant for the sill, and comes just after night has fallen.
import test_tabs { BoundingBox, BrowserTab, becomes_true, css, open_tab, wait }
import ./frame { click_all }

with test_tabs

fn report() -> Text { css("dialog.evening[open]") }

fn has_report(tab: BrowserTab) -> Bool { tab.count(report()) == 1 }

// The middle of a box, measured from the report's corner, since the page behind takes no presses.
fn from_report(tab: BrowserTab, box: BoundingBox) -> (F64, F64) {
  origin = tab.bounding_box(report())
  (box.x + box.width / 2.0 - origin.x, box.y + box.height / 2.0 - origin.y)
}

test "a click that's 0.2 seconds too late for Tickle leaves the show's result to be read" {
  set_time_limit(3m)
  tab = open_tab("/")
  for _ in 0..3 {
    click_all(tab, ["Open the window", "Skip to night", "Back to the sill"])
  }

  tab.set_frame_rate(4)
  click_all(tab, ["Darwin", "Open the window", "Faster"])
  tickle = tab.bounding_box("Tickle")
  expect becomes_true(1m, () => has_report(tab))
  saved = tab.stored(:local, "flytrap-garden")
  wait(200ms)
  (x, y) = from_report(tab, tickle)
  tab.point_at(report(), x, y)
  tab.pointer_down()
  tab.pointer_up()
  wait(2s)
  expect has_report(tab) and tab.has_text(css(".result"), "at the Spring Show")
  expect tab.stored(:local, "flytrap-garden") == saved
  tab.click("Back to the sill")
  expect not has_report(tab)
}

test "the report of a day that's skipped can be closed at once" {
  set_time_limit(1m)
  tab = open_tab("/")
  click_all(tab, ["Open the window", "Skip to night", "Back to the sill"])
  expect not has_report(tab) and tab.is_visible("Spring, day 2 of 4")
}
