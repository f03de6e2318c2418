import test_tabs { css, open_tab }
import ../helpers { click_all }

with test_tabs

test "the field guide gives each insect's figures" {
  tab = open_tab("/")
  tab.click("Field guide")
  expect tab.texts(css("[data-insect=beetle] dd")) == ["1.32 s", "0.88 s", "24 energy", "Autumn"]
  expect tab.texts(css("[data-insect=fly] dd")) == ["0.30 s", "0.38 s", "20 energy", "Summer"]
  expect tab.texts(css("[data-insect=gnat] dd")) == ["0.32 s", "1.20 s", "1 energy", "Summer"]
  expect tab.texts(css("[data-insect=moth] dd")) == ["0.60 s", "0.36 s", "22 energy", "Summer"]
  expect tab.texts(css("[data-insect=spider] dd")) == ["0.72 s", "0.50 s", "18 energy", "Spring"]
}

test "the field guide gives the frame's figures" {
  tab = open_tab("/")
  tab.click("Field guide")
  for words in ["Up to 6 plants", "with 25 energy", "takes 1 energy in place of 3", "from 3 down"] {
    expect tab.has_text(css(".frame-notes"), words)
  }
}

test "the field guide explains undo, and so does the question before composting" {
  set_time_limit(1m)
  tab = open_tab("/")
  tab.click("Field guide")
  expect tab.has_text(css(".frame-notes"), "takes back that one move")
  click_all(tab, ["Nursery", "Rest Audrey", "Compost Audrey"])
  expect tab.has_text(css("dialog[open]"), "You can undo this until you make another move")
}

test "starting over needs a yes, and lasts through a reload" {
  tab = open_tab("/")
  tab.double_click("Tickle")
  tab.click("Field guide")
  tab.click("Start a new sill")
  tab.press("escape")
  tab.click("Sill")
  expect tab.is_visible("55 energy")
  tab.click("Field guide")
  tab.click("Start a new sill")
  tab.click("Start over")
  expect tab.is_visible("Middle leaf, 4 snaps left")
  tab.reload()
  expect tab.texts(css(".energy")) == ["60 energy", "60 energy", "60 energy"]
}
