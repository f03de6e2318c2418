import test_tabs { BrowserTab, css, open_tab, wait }

with test_tabs

fn card(tab: BrowserTab, number: Int, part: Str) -> Text {
  tab.texts(css("[data-card='{number}'] {part}")).join("|")
}

test "a snap takes its cost from that plant alone, and says so on the sill" {
  tab = open_tab("/")
  tab.click("Darwin")
  tab.double_click("Tickle")
  expect tab.texts(css(".energy")) == ["60 energy", "54 energy", "60 energy"]
  expect tab.attribute(css("[data-card='1'] .reserve div"), "style") == "width: 54%;"
  expect card(tab, 1, ".today") == "0 meals from 1 snap"
  expect tab.texts(css(".scene .notice")) == ["Snap −6"]
}

test "a pot has one lure at a time, and pressing it again puts it away" {
  tab = open_tab("/")
  tab.click("Honey for Darwin")
  tab.click("Apple for Darwin")
  expect tab.texts(css(".luring")) == ["No lure set out", "Apple draws beetles", "No lure set out"]
  expect tab.count(css(".scene .lure")) == 1 and tab.count(css("[data-pot='1'] .lure")) == 1
  tab.click("Apple for Darwin")
  expect tab.count(css(".scene .lure")) == 0
}

test "a third umbrella is refused until one is taken down" {
  tab = open_tab("/")
  for name in ["Audrey", "Darwin", "Mabel"] { tab.click("Umbrella for {name}") }
  expect tab.is_visible("Both umbrellas are up. Take one down first.")
  expect tab.count(css("[data-pot='2'] .canopy")) == 0
  tab.click("Umbrella for Audrey")
  tab.click("Umbrella for Mabel")
  expect tab.count(css(".canopy")) == 2 and tab.count(css("[data-pot='2'] .canopy")) == 1
}

test "a day that's left to run brings rain, and then a night that's saved" {
  set_time_limit(1m)
  tab = open_tab("/")
  tab.set_frame_rate(4)
  tab.click("Faster")
  tab.click("Umbrella for Darwin")
  tab.click("Open the window")
  expect tab.count(css(".rainfall")) == 0
  wait(9s)

  // The rain reaches the sill, except where it stops at an umbrella.
  expect tab.count(css(".rainfall:has([y2='392'])")) == 3
  expect tab.count(css(".rainfall:has([y2='80']) + [data-pot='1']")) == 1
  wait(12s)
  tab.reload()
  expect tab.is_visible("Night falls")
  tab.press("escape")
  expect tab.texts(css(".calendar")) == ["Spring, day 2 of 4 · Year 1"]
}

test "a plant that can't last the night says so" {
  set_time_limit(1m)
  tab = open_tab("/")
  tab.set_frame_rate(4)
  tab.click("Darwin")
  for snap in 0..10 {
    expect card(tab, 1, ".today") != "Must eat before night"
    tab.click(css(".leaves button:nth-of-type({snap % 3 + 1})"))
    tab.double_click("Tickle")
    wait(2s)
  }

  expect card(tab, 1, ".energy") == "0 energy" and card(tab, 1, ".today") == "Must eat before night"
}

test "on a phone, each pot's lures and umbrella are right under it, on the first screen" {
  set_time_limit(1m)
  tab = open_tab("/")
  tab.resize(360, 740)
  (scene, lens) = (tab.bounding_box(css(".scene")), tab.bounding_box(css(".lens")))
  for number in 0..3 {
    left = scene.x + scene.width * F64(number) / 4.0
    buttons = tab.bounding_boxes(css("[data-card='{number}'] :is(.lures button, .umbrella)"))
    expect buttons.size == 5
    for box in buttons {
      expect scene.y + scene.height < box.y and box.y + box.height < min(lens.y, 740.0)
      expect left <= box.x and box.x + box.width <= left + scene.width / 4.0
    }
  }
}
