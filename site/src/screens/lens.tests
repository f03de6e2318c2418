import json
import test_tabs { BrowserTab, css, open_blank_tab, open_tab, wait }
import ../helpers { charge, click_all, in_pot, open_with }
import ../rules/garden { Garden }

with test_tabs

fn caption(tab: BrowserTab) -> Text { tab.texts(css(".caption")).join("|") }

test "one tickle gives a charge that halves in the plant's memory, and costs nothing" {
  tab = open_tab("/")
  expect tab.texts(css(".reflexes dd")) == ["1.10 s", "0.42 s", "5 energy"]
  tab.click("Tickle")
  expect charge(tab) == 10.0 and caption(tab) == "One more touch now will snap it."
  wait(1100ms)
  expect 4.9 <= charge(tab) <= 5.2
  wait(1s)
  expect caption(tab) == "It's forgetting. One touch wouldn't be enough now."
  tab.click("Tickle")
  expect tab.is_visible("Middle leaf, 4 snaps left")
}

test "two quick tickles use one snap of that leaf alone, and it reopens without digesting" {
  tab = open_tab("/")
  tab.click(css(`[data-hair="0"]`))
  wait(800ms)
  tab.click(css(`[data-hair="5"]`))
  expect caption(tab) == "Snap! A tickle set it off."
  expect tab.is_visible("Left leaf, 4 snaps left") and tab.is_visible("Middle leaf, 3 snaps left")
  expect tab.count(css(".lens .pips .used")) == 1 and tab.count(css(".lens .scar")) == 1
  wait(3s)
  expect caption(tab) == "Reopening, with 3 snaps left."
}

test "three more tickles inside start digestion" {
  tab = open_tab("/")
  tab.double_click("Tickle")
  wait(1s)
  tab.double_click("Tickle")
  expect caption(tab) == "A tickle set it off. Touches inside: 2 of 3."
  tab.click("Tickle")
  expect caption(tab).starts_with("Digesting nothing at all.")
  expect tab.count(css(".struggle")) == 3 and tab.count(css(".mark .feather")) == 5
}

test "a leaf that has used its four snaps is worn out, and a tickle does nothing to it" {
  set_time_limit(1m)
  tab = open_tab("/")
  tab.set_frame_rate(4)
  for _ in 0..4 {
    tab.double_click("Tickle")
    wait(5s)
  }

  expect caption(tab) == "Worn out. A new leaf grows overnight, if there's energy for it."
  expect in_pot(tab, 0) == "Audrey, 40 energy, No lure set out"
  for _ in 0..2 {
    tab.click("Tickle")
    expect tab.texts(css(".charge")) == ["0.0 µC"]
  }

  expect in_pot(tab, 0) == "Audrey, 40 energy, No lure set out"
}

test "the chart draws a touch at two thirds of the threshold, and a snap above it" {
  tab = open_tab("/")
  expect tab.attribute(css(".threshold"), "y1") == "40"
  expect tab.attribute(css(".trace"), "points") == "10,100.0 310,100.0"
  tab.double_click("Tickle")
  expect tab.attribute(css(".trace"), "points") == "10,100.0 310,100.0 310,60.0 310,20.0 310,100.0"
}

test "the hairs are drawn where the plant's genes put them" {
  tab = open_tab("/")
  for spot in ["-34 -42", "-52 0", "-44 42", "34 -42", "52 0", "44 42"] {
    expect tab.count(css(".lens .hair[transform='translate({spot})']")) == 1
  }
}

test "a leaf that's picked on the sill goes under the lens" {
  tab = open_tab("/")
  tab.click(css("[data-pot='1'] [data-leaf='2']"))
  expect tab.texts(css(".lens h2")) == ["Darwin"]
  tab.double_click("Tickle")
  expect tab.is_visible("Right leaf, 3 snaps left")
  expect tab.count(css(".scene .closing")) == 1
  expect tab.count(css("[data-pot='1'] [data-leaf='2'] .closing")) == 1
}

test "the lens stays on a pot that's emptied, where the keys do nothing, until its plant is back" {
  set_time_limit(1m)
  tab = open_tab("/")
  click_all(tab, ["Nursery", "Rest Audrey", "Sill"])
  expect tab.texts(css(".lens"))
    == ["This pot is empty. Pick a leaf on the sill to put it under the lens."]
  for key in ["t", "t", "u"] { tab.press(key) }
  expect tab.texts(css(".energy")) == ["60 energy", "60 energy"] and tab.count(css(".canopy")) == 0
  click_all(tab, ["Nursery", "Undo resting Audrey", "Sill"])
  expect tab.texts(css(".lens h2")) == ["Audrey"]
  expect tab.texts(css(".leaves [aria-pressed=true]")) == ["Middle"]
  expect in_pot(tab, 0) == "Audrey, 60 energy, No lure set out"
}

test "nothing can be tickled while the day is paused" {
  tab = open_tab("/")
  tab.click("Open the window")
  tab.click("Pause")
  tab.click(css(`[data-hair="0"]`))
  expect tab.is_disabled("Tickle") and charge(tab) == 0.0
}

// Opens a saved game in which a spider is about to land on Audrey's left leaf.
fn open_before_a_visit() -> BrowserTab {
  for seed in 0..1000 {
    var sill = Garden(u32(seed))
    sill.set_lure(0, :moss)
    sill.open_window()
    at_dawn = copy sill
    for _ in 0..40 { sill.advance() }
    audrey = sill.pots[0].plant else panic("the first pot is empty")
    if audrey.leaves.map(it => it.visitor?.insect) == [:spider, none, none] {
      return open_with(at_dawn)
    }
  }

  panic("no seed brings a spider that soon")
}

test "the lens follows an insect, unless it's told not to or a tickle is being studied" {
  way = each("follows", "switched off", "tickled")
  tab = open_before_a_visit()
  if way == "switched off" { tab.click("Follow insects") }
  tab.click("Resume")
  if way == "tickled" { tab.click("Tickle") }
  wait(840ms)
  expect tab.texts(css(".leaves [aria-pressed=true]"))
    == [if way == "follows" { "Left" } else { "Middle" }]
  expect (caption(tab) == "A spider is looking around.") == (way == "follows")
}

test "scrolling a phone from over a hair doesn't tickle it, and a tap does" {
  set_time_limit(1m)
  tab = open_blank_tab()
  tab.add_touch_screen()
  tab.resize(390, 700)
  tab.visit("/")
  tab.finger_down(css(".close-up"), 52.0, -6.0)
  tab.finger_move(css(".close-up"), 52.0, -100.0)
  tab.finger_up()
  expect charge(tab) == 0.0
  tab.tap(css(`[data-hair="4"]`))
  expect charge(tab) > 5.0
}

// Audrey, given a memory of three seconds, was tickled two seconds ago. An insect is about to land
// on her left leaf.
fn partway_through_a_tickle() -> Garden {
  for seed in 0..1000 {
    text = json.encode(Garden(u32(seed))).replace(`"memory":55`, `"memory":150`)
    var sill = json.decode<Garden>(text)
    sill.open_window()
    sill.tickle(0, 1, 0)
    for _ in 0..100 { sill.advance() }
    var later = copy sill
    for _ in 0..15 { later.advance() }
    if visits_in(sill) == [false, false, false] and visits_in(later) == [true, false, false] {
      return sill
    }
  }

  panic("no seed brings an insect just then")
}

fn visits_in(sill: Garden) -> List<Bool> {
  audrey = sill.pots[0].plant else panic("the first pot is empty")
  audrey.leaves.map(it => it.visitor is not none)
}

test "the lens stays on a long memory while it waits for the second tickle" {
  tab = open_with(partway_through_a_tickle())
  tab.click("Resume")
  expect caption(tab) == "One more touch now will snap it."
  wait(500ms)
  tab.click("Tickle")
  expect tab.is_visible("Middle leaf, 3 snaps left")
}
