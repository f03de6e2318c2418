import test_tabs { BrowserTab, css, open_tab, wait }
import ../helpers { click_all, in_pot, save_warning }

with test_tabs

test "the offer is in view after each move, and clear of its message, on a phone too" {
  set_time_limit(2m)
  (width, height) = each((360, 740), (1280, 800))
  tab = open_tab("/")
  tab.resize(width, height)
  click_all(tab, ["Nursery", "Sow wild seed instead", "Rest Gulliver"])
  moves: List<List<Str>> = [
    ["Rest Darwin"],
    ["Wake Darwin", "Use empty pot 4"],
    ["Compost Gulliver", "Compost"],
  ]
  for presses in moves {
    click_all(tab, presses)
    wait(500ms)
    box = tab.bounding_box(css(".undo button"))
    expect 0.0 <= box.x and box.x + box.width <= F64(width)
    expect 0.0 <= box.y and box.y + box.height <= F64(height)

    // Only resting has a message, and the next move takes it down.
    if presses[0] == "Rest Darwin" {
      expect not tab.bounding_box(css(".toast")).overlaps(box)
    } else {
      expect tab.count(css(".toast")) == 0
    }
  }
}

// The warning is a toast, and should never show in #notices. But that's where Stet puts a notice of
// its own, over the undo button, unless the save's slot turns it off. So these tests look in both.
const toasts_and_notices = ".toast, #notices p"

test "the warning about a failed save leaves the undo button to be pressed" {
  set_time_limit(2m)
  (width, height) = each((320, 640), (390, 844), (1280, 800))
  tab = open_tab("/")
  tab.resize(width, height)
  tab.set_storage_full(true)
  click_all(tab, ["Nursery", "Rest Darwin"])
  wait(500ms)
  warning = tab.bounding_box(css(toasts_and_notices, showing: save_warning))
  message = tab.bounding_box(css(".toast", showing: "Darwin is asleep in the cold frame."))
  button = tab.bounding_box("Undo resting Darwin")
  expect not warning.overlaps(button) and not warning.overlaps(message)
  expect not message.overlaps(button)
  click_all(tab, ["Undo resting Darwin", "Sill"])
  expect in_pot(tab, 1) == "Darwin, 60 energy, No lure set out"
}

// The warning and `others` more things float over the page, each whole and clear of the rest.
fn expect_all_in_sight(tab: BrowserTab, others: Int, width: Int, height: Int) {
  wait(500ms)
  floating = "{toasts_and_notices}, .undo button"
  expect tab.count(css(floating), showing: save_warning) == 1
  expect not tab.overflows_horizontally(css(floating))
  boxes = tab.bounding_boxes(css(floating))
  expect boxes.size == others + 1
  for i, box in boxes {
    expect 0.0 <= box.x and box.x + box.width <= F64(width)
    expect 0.0 <= box.y and box.y + box.height <= F64(height)
    expect not boxes[..i].any(it => it.overlaps(box))
  }
}

test "whatever move is made while saves fail, nothing that floats over the page hides another" {
  set_time_limit(5m)
  (width, height) = each((320, 640), (390, 844), (700, 360), (1280, 800))
  tab = open_tab("/")
  tab.resize(width, height)
  tab.set_frame_rate(4)
  tab.set_storage_full(true)

  // Each has how many messages and undo buttons it leaves. The third's refusal is the longest.
  moves: List<(List<Str>, Int)> = [
    (["Umbrella for Darwin", "Nursery", "Rest Darwin"], 2),
    (["Sill", "Umbrella for Audrey", "Umbrella for Mabel", "Nursery"], 1),
    (["Undo resting Darwin"], 2),
    (["Wake Darwin", "Use empty pot 4"], 1),
    (["Sill", "Umbrella for Darwin"], 1),
    (["Nursery", "Undo waking Darwin"], 1),
    (["Compost Darwin", "Compost"], 1),
    (["Sow wild seed instead", "Rest Dido"], 1),
  ]
  for (presses, others) in moves {
    click_all(tab, presses)
    expect_all_in_sight(tab, others, width, height)
  }

  // The warning stays until a save works.
  wait(20s)
  expect tab.is_visible(save_warning)
  tab.set_storage_full(false)
  tab.click("Rest Mabel")
  expect not tab.is_visible(save_warning)
}

test "the last sleeper's buttons can be scrolled clear of the warning" {
  set_time_limit(1m)
  tab = open_tab("/")
  tab.resize(320, 640)
  tab.set_storage_full(true)
  click_all(tab, ["Nursery", "Rest Darwin"])
  wait(6s)
  tab.scroll_by("Wake Darwin", 0.0, 5000.0)
  expect not tab.bounding_box(css(".toast", showing: save_warning))
    .overlaps(tab.bounding_box("Wake Darwin"))
}
