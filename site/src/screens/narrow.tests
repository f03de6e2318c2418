// Figures and words on a narrow screen.
import json
import test_tabs { BrowserTab, css, open_blank_tab }
import ../helpers { click_all, load_save, save_of }
import ../rules/garden { Evening, Garden, Outcome }
import ../rules/genes { Genes }
import ../rules/helpers as rules { play_day }
import ../rules/plant { Seedling, Tally }
import ../rules/shows { Verdict }

with test_tabs

fn open_narrow(sill_text: Str) -> BrowserTab {
  tab = open_blank_tab()
  tab.resize(320, 640)
  load_save(tab, save_of(sill_text))
  tab
}

test "at 320 pixels the report shows every figure, and the nursery's cards keep their words" {
  set_time_limit(2m)
  var sill = Garden(1)
  sill.sow_wild()
  sill.pot_seedling(5, 3, :compost)
  tab = open_narrow(
    json.encode(sill).replace("Dido", "Linnaeus 12").replace(`"reserve":25`, `"reserve":200`)
  )
  click_all(tab, ["Open the window", "Skip to night"])
  last_row = tab.texts(css("tbody tr:nth-child(4) td"))
  expect last_row[0] == "Linnaeus 12" and last_row[7] == "100"
  expect not tab.overflows_horizontally(css("html, dialog, .data-table"))
  click_all(tab, ["Go to the nursery", "Sow wild seed instead", "Rest Linnaeus 12"])
  expect not tab.overflows_horizontally(css("html, .specimen"))
}

// From 320 pixels up, with both sides of each width at which the styles change.
const widths = [
  320, 330, 340, 352, 353, 360, 375, 384, 385, 390, 412, 430, 448, 449, 480, 481, 540, 608, 609,
  640, 641, 700, 800, 801, 992, 993, 1248, 1249, 1440,
]

// No name is longer, until there have been 60,000 seedlings.
const long_name = "Prudence 888"

// At each width, nothing in these boxes is wider than its room, and they're all in the window.
fn expect_whole(tab: BrowserTab, boxes: Str) {
  var too_narrow = List<Int>()
  for width in widths {
    tab.resize(width, 640)
    is_cut = tab.overflows_horizontally(css("html, {boxes}, :is({boxes}) :not(svg, svg *)"))
    is_outside =
      tab.bounding_boxes(css(boxes)).any(it => it.x < 0.0 or it.x + it.width > F64(width))
    if is_cut or is_outside { too_narrow.push(width) }
  }

  expect too_narrow == []
}

test "the widest report shows whole at every width" {
  set_time_limit(2m)
  tally = Tally { snaps: 12, rain_snaps: 12, digestions: 12, meals: 12, food: 288 }
  outcomes = List.filled_by(4, id => Outcome {
    id,
    name: long_name,
    tally,
    spent: 168,
    overnight: 288,
    new_leaves: 3,
    energy: if id == 0 { -168 } else { 100 },
  })

  founder = Garden(1).pots[0].plant?.seedling else panic("the first pot is empty")
  verdict = Verdict {
    season: :summer,
    entrant: Seedling { ..founder, name: long_name },
    score: -100,
  }

  evening = json.encode(Evening { day: 1, outcomes, verdict })
  tab = open_narrow(json.encode(Garden(1)).replace(`"day":1`, `"day":2,"evening":` + evening))
  expect tab.texts(css("th")).size == 8 and tab.texts(css("td")).size == 32
  expect_whole(tab, "dialog")
}

test "the fullest cards keep their words inside at every width" {
  set_time_limit(5m)
  var sill = Garden(1)
  sill.rest(2)
  _ = play_day(edit sill)
  sill.dismiss_evening()
  sill.sow_wild()
  sill.rest_seedling(5)
  sill.wake(3, 2)
  var text = json.encode(sill)
  for name in ["Audrey", "Mabel", "Dido", "Basil"] { text = text.replace(name, long_name) }
  parents = json.encode([long_name, long_name])
  text = text.replace(`"generation":1,"parents":[]`, `"generation":888,"parents":` + parents)

  // Some are fooled every time, and others win a medal.
  text = text.replace(
    genes_in(sill, 0),
    json.encode(Genes { memory: 150, closing_time: 5, hairs: [50, 50, 50], blush: 0 }),
  )
  text = text.replace(
    genes_in(sill, 2),
    json.encode(Genes { memory: 19, closing_time: 6, hairs: [55, 59, 50], blush: 0 }),
  )
  tab = open_narrow(text)
  click_all(tab, ["Nursery", each("Spring", "Summer", "Autumn")])
  expect tab.has_text(css(".specimen"), "Generation 888")
    and tab.count(css(".specimen .drowsy")) == 1
  expect_whole(tab, ".specimen, .sowing")
}

fn genes_in(sill: Garden, number: Int) -> Text {
  json.encode(sill.pots[number].plant?.seedling.genes else panic("that pot is empty"))
}

test "the button that names two parents keeps them inside at every width" {
  set_time_limit(2m)
  tab = open_narrow(
    json.encode(Garden(1)).replace("Audrey", long_name).replace("Mabel", "Linnaeus 888")
  )
  click_all(tab, ["Nursery", "Pick {long_name}", "Pick Linnaeus 888"])
  expect tab.is_visible("Cross {long_name} and Linnaeus 888")
  expect_whole(tab, ".specimen, .sowing")
}

test "the sill's buttons and cards keep their words inside at every width" {
  set_time_limit(2m)
  tab = open_narrow(json.encode(Garden(1)).replace("Audrey", long_name))
  expect_whole(tab, ".day-bar button, .pot-card")
}
