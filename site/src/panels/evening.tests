import test_tabs { css }
import ../helpers { open_for_business, open_with, saved_season, season_after }

with test_tabs

test "dusk adds up the day" {
  tab = open_for_business(7)
  tab.click("Skip to dusk")
  expect tab.texts(css(".tally dd")) == ["+3", "4", "0", "1", "1", "17"]
  expect tab.has_text(css(".tip"), "Pip has a taste for slime.")
  tab.click("Sleep until morning")
  expect tab.has_text(css(".forecast"), "Expect 8 customers today")
  expect tab.has_text(css(".forecast"), "New on the reef: Bristle and Dash.")
}

test "a later dusk shows the change since the day before" {
  season = season_after(3)
  (before, now) = (season.logbook[1].reputation, season.logbook[2].reputation)
  expect 0 < before < now
  expect open_with(season).texts(css(".tally dd"))[0] == "+{now - before}"
}

test "the season ends after ten days, with its friends around, and can be played again" {
  tab = open_with(season_after(10))
  tab.click("Watch the full moon rise")
  station = saved_season(tab).station
  totals = tab.texts(css(".tally dd"))
  expect totals[1] == "{station.visits.count(visit => visit.ending == :spotless)}"
  expect totals[5] == "{station.parasites.eaten[0] + station.parasites.eaten[1]}"
  guests = tab.count(css("[data-fish] .name"))
  expect guests > 0 and tab.has_text(css(".tip"), "and {guests} of your 12 regulars")

  tab.click("Start a new season")
  tab.click("Start over")
  expect tab.is_visible("Day 1 of 10") and saved_season(tab).station.visits.is_empty()
}
