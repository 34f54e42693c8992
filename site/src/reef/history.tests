import test_tabs { css }
import ../helpers/page { open_paused_day, open_with }
import ../helpers/seasons { seed_7_hearty }

with test_tabs

test "the logbook is empty until dusk, and then has the day's figures" {
  tab = open_paused_day()
  tab.click("The logbook")
  expect tab.is_visible("The first entry will be written at dusk.")
  tab.click("Skip to dusk")

  // Four fish are at 56 and two are at 49, which averages 53.
  expect tab.texts(css("tbody td")) == ["1", "3", "53", "4", "0", "1", "1", "17"]
  expect tab.attribute(css(".reputation polyline"), "points") == "40,209"
  expect tab.attribute(css(".health polyline"), "points") == "40,109"
}

test "the chart has a point for each day" {
  season = seed_7_hearty.at_dusk(day: 4)
  tab = open_with(season)
  tab.click("The logbook")
  expect tab.count(css(".reputation circle")) == 4
  expect tab.texts(css("tbody td"))[24..] == ["4", "16", "57", "3", "2", "1", "4", "26"]
  last_point = "160,{215 - 2 * season.logbook[3].reputation}"
  expect tab.attribute(css(".reputation polyline"), "points")?.ends_with(last_point) == true
}
