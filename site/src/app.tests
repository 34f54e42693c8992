import test_tabs { css, open_tab, wait }
import ./helpers/page { crab_switch, open_paused_day, open_with, opening_steps, saved_season }
import ./helpers/seasons { seed_7_hearty }
import ./rules/cast { Fish }
import ./rules/season { Season }

with test_tabs

test "the first morning shows the first day's customers, with all their parasites" {
  season = Season(7)
  tab = open_with(season)
  expect tab.texts(css("[data-fish] .name"))
    == ["Bruno", "Dotty", "Marmalade", "Duchess", "Paloma", "Tango"]
  for fish in Fish.all {
    expect tab.count(css("[data-fish={fish.name}] .parasite")) == season.station.parasites.on(fish)
  }
}

test "a new season asks first, and the day waits for the answer" {
  tab = open_paused_day()
  tab.click("Resume")
  tab.click("New season")
  wait(5s)
  tab.click("Cancel")
  expect saved_season(tab).phase == :open and saved_season(tab).station.beat == 0
  tab.click("New season")
  tab.click("Start over")
  expect tab.is_visible("3 plates left today")
}

test "the keys pause, hurry and explain" {
  tab = open_paused_day()
  tab.press("p")
  tab.press("f")
  wait(1s)
  tab.press("?")
  wait(5s)
  expect saved_season(tab).station.beat == 2
  expect tab.texts(css(".guide p b")) == ["Send", "break", "snack", "Second turns"]
  tab.click("Got it")
  expect tab.is_visible("Paused")
}

test "the README's first day goes as it says, whatever the luck" {
  tab = open_with(Season(u32(each(0..8))))
  pips_odds = css("#pip .odds p")
  expect tab.texts(pips_odds) == ["20% chance of a nibble with each bite"]
  tab.click(crab_switch)
  for lesson in ["Pip patience", "Nori patience", "Pip poise"] { tab.click("Teach {lesson}") }
  expect tab.texts(pips_odds) == ["16% chance of a nibble with each bite"]
  tab.click("Hearty for Pip")
  expect tab.texts(pips_odds) == ["11% chance of a nibble with each bite"]
  expect saved_season(tab).station.crowd.places.count(place => place is :due(_)) == 6

  for step in ["Open for business", "Skip to dusk"] { tab.click(step) }
  expect tab.has_text(css(".tip"), "The hermit crab says: ")
  for step in ["About Bruno", "Close", "Sleep until morning"] { tab.click(step) }
  expect tab.is_visible("Day 2 of 10")
}

test "a whole season can be played from the page" {
  set_time_limit(2m)
  tab = open_tab("/")
  tab.click(crab_switch)
  for day in 1..=10 {
    expect tab.is_visible("Day {day} of 10")
    for pupil in ["Pip patience", "Nori patience", "Pip poise"] { tab.click("Teach {pupil}") }
    tab.click("Open for business")
    tab.click("Skip to dusk")
    tab.click(if day < 10 { "Sleep until morning" } else { "Watch the full moon rise" })
  }

  expect tab.is_visible("Start a new season")
}

test "each part of the day fits a phone" {
  set_time_limit(2m)
  tab = open_with(seed_7_hearty.at_dusk(day: 7))
  tab.resize(360, 740)
  steps: List<Text> = ["The reef", "The logbook", "The regulars", "Sleep until morning"]
  for step in steps + opening_steps {
    tab.click(step)
    expect not tab.overflows_horizontally(css("html"))
  }
}

test "clicking at random never breaks the page" {
  set_time_limit(2m)
  open_with(seed_7_hearty.at_dusk(day: 8)).run_random_steps(80)
}
