import json
import test_tabs { css }
import ../helpers {
  at_dusk, coached_season, open_for_business, open_with, saved_season, season_after,
}
import ../rules/season { Season }

with test_tabs

test "the logbook is empty until dusk, and then has the day's figures" {
  tab = open_for_business(7)
  tab.click("The logbook")
  expect tab.is_visible("The first entry will be written at dusk.")
  tab.click("Skip to dusk")

  // Four fish are at 56 and two are at 49, which averages 53.
  expect tab.texts(css("tbody td")) == ["1", "3", "53", "4", "0", "1", "1", "17"]
  expect tab.attribute(css(".reputation polyline"), "points") == "40,209"
  expect tab.attribute(css(".health polyline"), "points") == "40,109"
}

test "the chart has a point for each day" {
  season = season_after(4)
  tab = open_with(season)
  tab.click("The logbook")
  expect tab.count(css(".reputation circle")) == 4
  expect tab.texts(css("tbody td"))[24..] == ["4", "16", "57", "3", "2", "1", "4", "26"]
  last_point = "160,{215 - 2 * season.logbook[3].reputation}"
  expect tab.attribute(css(".reputation polyline"), "points")?.ends_with(last_point) == true
}

test "a saved day stays as it was written, even if its visits now add up differently" {
  played = at_dusk(coached_season(1, day: 9, pip: :hearty, nori: :hearty))

  // This is the season as it was saved when opinions could run past +100.
  saved = json.decode<Season>(json.encode(played).replace(`"reputation":53`, `"reputation":54`))
  tab = open_with(saved)
  expect tab.texts(css("#reputation b")) == ["53"]
  for step in ["Sleep until morning", "Open for business", "Open anyway", "Skip to dusk"] {
    tab.click(step)
  }

  tab.click("The logbook")
  expect tab.texts(css("tbody td"))[64..66] == ["9", "54"]
  expect saved_season(tab).logbook[..9] == saved.logbook
}
