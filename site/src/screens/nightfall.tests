// A press that was meant for the sill, and comes just after night has fallen.
import json
import test_tabs { BoundingBox, BrowserTab, becomes_true, css, open_blank_tab, open_tab, wait }
import ../helpers { click_all, load_save, save_of, stored_save }
import ../rules/garden { Garden }
import ../rules/ticks { per_second }

with test_tabs

fn report() -> Text { css("dialog.evening[open]") }

fn has_report(tab: BrowserTab) -> Bool { tab.count(report()) == 1 }

// The middle of a box, measured from the report's corner, since the page behind takes no presses.
fn from_report(tab: BrowserTab, box: BoundingBox) -> (F64, F64) {
  origin = tab.bounding_box(report())
  (box.x + box.width / 2.0 - origin.x, box.y + box.height / 2.0 - origin.y)
}

test "a click that's 0.2 seconds too late for Tickle leaves the show's result to be read" {
  set_time_limit(3m)
  tab = open_tab("/")
  for _ in 0..3 {
    click_all(tab, ["Open the window", "Skip to night", "Back to the sill"])
  }

  tab.set_frame_rate(4)
  click_all(tab, ["Darwin", "Open the window", "Faster"])
  tickle = tab.bounding_box("Tickle")
  expect becomes_true(1m, () => has_report(tab))
  saved = stored_save(tab)
  wait(200ms)
  (x, y) = from_report(tab, tickle)
  tab.point_at(report(), x, y)
  tab.pointer_down()
  tab.pointer_up()
  wait(2s)
  expect has_report(tab) and tab.has_text(css(".result"), "at the Spring Show")
  expect stored_save(tab) == saved
  tab.click("Back to the sill")
  expect not has_report(tab)
}

test "the report of a day that's skipped can be closed at once" {
  set_time_limit(1m)
  tab = open_tab("/")
  click_all(tab, ["Open the window", "Skip to night", "Back to the sill"])
  expect not has_report(tab) and tab.is_visible("Spring, day 2 of 4")
}

// The first day, saved a second before night falls.
fn dusk() -> Text {
  var sill = Garden(1), ticks = 0
  sill.open_window()
  var later = copy sill
  while later.day == 1 {
    later.advance()
    ticks += 1
    if ticks > per_second { sill.advance() }
  }

  save_of(json.encode(sill))
}

// A click or a tap is on the button that has this label, or `outside`.
type Press = key(Text) | click(label: Text) | tap(label: Text)

const outside = "outside the report"

fn open_at_dusk(is_phone: Bool) -> BrowserTab {
  tab = open_blank_tab()
  if is_phone {
    tab.add_touch_screen()
    tab.resize(390, 844)
  }

  load_save(tab, dusk())
  tab.set_frame_rate(5)
  tab.click("Resume")
  tab.focus("Tickle")
  tab
}

fn wait_for_night(tab: BrowserTab) { expect becomes_true(2s, () => has_report(tab)) }

fn begin(tab: BrowserTab, press: Press) {
  match press {
    :key(name) => tab.key_down(name)
    :click(label) => {
      (x, y) = point_of(tab, label)
      tab.point_at(report(), x, y)
      tab.pointer_down()
    }
    :tap(label) => {
      (x, y) = point_of(tab, label)
      tab.finger_down(report(), x, y)
    }
  }
}

fn point_of(tab: BrowserTab, label: Str) -> (F64, F64) {
  if label == outside { (-6.0, -6.0) } else { from_report(tab, tab.bounding_box(label)) }
}

// A key that's held for a while repeats.
fn finish(tab: BrowserTab, press: Press, after: Duration = 0s) {
  for _ in 0..after.ms() / 100 {
    wait(100ms)
    if press is :key(name) { tab.key_repeat(name) }
  }

  match press {
    :key(name) => tab.key_up(name)
    :click(_) => tab.pointer_up()
    :tap(_) => tab.finger_up()
  }
}

// All that a press could change.
fn state_of(tab: BrowserTab) -> (Text, Text?, Bool) {
  (tab.screen(), stored_save(tab), tab.count(css("button.primary:focus")) == 1)
}

const presses: List<Press> = [
  :key("space"),
  :key("enter"),
  :key("escape"),
  :click(outside),
  :click("Back to the sill"),
  :click("Go to the nursery"),
  :tap(outside),
  :tap("Back to the sill"),
  :tap("Go to the nursery"),
]

test "a press in the report's first second does nothing, however it ends, and a later one closes it" {
  set_time_limit(5m)
  (press, is_held_down) = (presses[each(0..presses.size)], each(false, true))
  tab = open_at_dusk(press is :tap(_))
  wait_for_night(tab)
  untouched = state_of(tab)

  // It comes at once, after 0.2 seconds, and after 0.8.
  for pause in [0s, 200ms] {
    wait(pause)
    begin(tab, press)
    finish(tab, press)
    expect state_of(tab) == untouched
  }

  wait(600ms)
  begin(tab, press)
  finish(tab, press, after: if is_held_down { 400ms } else { 0s })
  wait(if is_held_down { 0s } else { 2s })
  expect state_of(tab) == untouched

  begin(tab, press)
  finish(tab, press)
  expect not has_report(tab)
  expect tab.is_visible("Your plants")
    == (press is :click("Go to the nursery") | :tap("Go to the nursery"))
}

test "nor does a press that began before night fell" {
  set_time_limit(2m)
  press = each(Press.key("space"), :key("enter"), :key("escape"), :click("Tickle"))
  tab = open_at_dusk(false)
  wait(600ms)
  if press is :click(label) {
    tab.hover(label)
    tab.pointer_down()
  } else {
    begin(tab, press)
  }

  wait_for_night(tab)

  // Enter tickled in time, so a charge goes on fading behind the report.
  saved = stored_save(tab)
  finish(tab, press, after: 1500ms)
  expect has_report(tab) and tab.is_focused("Back to the sill")
  expect stored_save(tab) == saved
}

// The page hears of it only as the dialog's cancel event.
test "nor does a phone's Back button" {
  set_time_limit(1m)
  tab = open_at_dusk(true)
  wait_for_night(tab)
  tab.fire_event(report(), "cancel")
  expect has_report(tab)
  wait(1100ms)
  tab.fire_event(report(), "cancel")
  expect not has_report(tab)
}

test "the report stays for a second in a tab that only hears of the night" {
  set_time_limit(1m)
  tab = open_at_dusk(false)
  other = open_tab("/")
  wait_for_night(other)
  other.press("escape")
  expect has_report(tab) and has_report(other)
  wait(1100ms)
  other.press("escape")
  expect not has_report(tab) and not has_report(other)
}
