// Figures and words on a narrow screen.
import json
import test_tabs { BrowserTab, css, open_blank_tab }
import ../rules/garden { Garden }
import ./frame { click_all }

with test_tabs

fn open_narrow(sill_text: Str) -> BrowserTab {
  tab = open_blank_tab()
  tab.resize(320, 640)
  tab.store(:local, "flytrap-garden", `{"garden":` + sill_text + "}")
  tab.visit("/")
  tab
}

test "at 320 pixels the report shows every figure, and the nursery's cards keep their words" {
  set_time_limit(2m)
  var sill = Garden(1)
  sill.sow_wild()
  sill.pot_seedling(5, 3, :compost)
  tab = open_narrow(
    json.encode(sill).replace("Dido", "Linnaeus 12").replace(`"reserve":25`, `"reserve":200`)
  )
  click_all(tab, ["Open the window", "Skip to night"])
  last_row = tab.texts(css("tbody tr:nth-child(4) td"))
  expect last_row[0] == "Linnaeus 12" and last_row[7] == "100"
  expect not tab.overflows_horizontally(css("html, dialog, .data-table"))
  click_all(tab, ["Go to the nursery", "Sow wild seed instead", "Rest Linnaeus 12"])
  expect not tab.overflows_horizontally(css("html, .specimen"))
}
