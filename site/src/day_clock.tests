import test_tabs { css, wait }
import ./helpers/page { open_paused_day, open_with, saved_season }
import ./helpers/seasons { seed_7_untaught }

with test_tabs

test "the day stops for Pause, a hidden tab and a reload, and hurries for Fast" {
  tab = open_paused_day()
  tab.click("Resume")
  wait(2500ms)
  tab.click("Pause")
  wait(5s)
  expect saved_season(tab).station.beat == 2

  tab.click("Fast")
  tab.click("Resume")
  wait(2200ms)
  expect saved_season(tab).station.beat == 7
  tab.hide()
  wait(5s)
  expect saved_season(tab).station.beat == 7

  tab.show()
  tab.reload()
  wait(5s)
  expect tab.is_visible("Paused") and saved_season(tab).station.beat <= 8
}

test "watching a day and skipping it come to the same thing" {
  var skipped = seed_7_untaught.at_opening()
  tab = open_with(skipped)
  tab.click("Resume")
  wait(20s)
  skipped.skip_to_dusk()
  expect saved_season(tab) == skipped
  expect tab.texts(css("#reputation b")) == ["3"] and tab.is_visible("Just a rock")
  tab.click("Sleep until morning")
  expect tab.is_visible("Day 2 of 10")
}
