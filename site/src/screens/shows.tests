import test_tabs { css, open_tab }

with test_tabs

test "each show lists its date, its marks and the best plant for it" {
  tab = open_tab("/")
  tab.click("Shows")
  expect tab.texts(css(".when")) == ["In 3 days", "In 7 days", "In 11 days"]
  expect tab.texts(css("[data-season=summer] dd")) == ["35", "50", "62"]
  expect tab.texts(css("[data-season=spring] .who")) == ["Audrey, with 41", "Not shown yet"]
  expect tab.texts(css("[data-season=autumn] .who")) == ["Mabel, with 39", "Not shown yet"]
}

test "the show is held on the season's last night, and its result is kept" {
  set_time_limit(2m)
  tab = open_tab("/")
  tab.click("Moss for Audrey")
  for day in 1..=4 {
    tab.click("Open the window")
    tab.click("Skip to night")
    if day < 4 {
      expect tab.count(css(".result")) == 0
      tab.click("Back to the sill")
    }
  }

  expect tab.texts(css(".result h3")) == ["No medal at the Spring Show"]
  expect tab.texts(css(".result p")) == ["Audrey scored 41. Bronze takes 45."]
  tab.click("Go to the nursery")
  expect tab.has_text(css(".score"), "Summer score")
  tab.click("Shows")
  expect tab.texts(css("[data-season=spring] .who"))[1] == "Audrey, with 41"
  expect tab.texts(css("[data-season=summer] .who"))[1] == "Not shown yet"
}
