// What a player finds on coming back to a save that's been damaged, or one that hasn't.
import json
import test_tabs { css }
import ./helpers { at_beat, open_with_text, saved_season }
import ./rules/season { Season }

with test_tabs

// Seed 7's first day, with no lessons. Pip nibbled Duchess at beat 5, after eating two parasites.
fn six_beats() -> Text {
  var season = Season(7)
  season.open()
  json.encode(at_beat(season, 6))
}

test "a save with more in a visit than a fish can carry, or less than none, is put aside" {
  eaten = each(Int.max_value(), 500, 13, -1)
  saved = six_beats().replace(`"duchess","eaten":2`, `"duchess","eaten":` + "{eaten}")
  tab = open_with_text(saved)
  expect tab.is_visible("Day 1 of 10") and tab.is_visible("3 plates left today")
  tab.click("Hearty for Pip")
  expect tab.stored(:local, "reef-wash.unread") == saved
}

test "the same save, unedited, goes on from where it was left" {
  tab = open_with_text(six_beats())
  expect tab.is_visible("Paused") and saved_season(tab).station.beat == 6
  tab.click("Skip to dusk")
  expect tab.texts(css(".youngster h2 small")) == ["7 parasites eaten", "10 parasites eaten"]
}

test "a fish can be waved past one that a save has put as far forward as a number goes" {
  tab = open_with_text(
    six_beats().replace(`"waiting":[4,4]`, `"waiting":[4,` + "{Int.min_value()}]")
  )
  tab.click("Wave Paloma to the front")
  expect tab.texts(css(".line button")) == ["Paloma leaves in 3", "Dotty", "Bruno", "Marmalade"]
}
