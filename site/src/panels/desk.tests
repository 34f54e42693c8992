// With seed 7, Pip nibbles Duchess at beat 5, Nori finishes Tango at 6, and Paloma leaves at 9.
import test_tabs { css, wait }
import ../helpers/page { open_paused_day, open_with, saved_season }
import ../helpers/saves { morning_after }
import ../helpers/seasons { Plan }
import ../helpers/visits { visit }

with test_tabs

test "the line and the news follow the day" {
  tab = open_paused_day()
  expect tab.is_visible("Nobody's in line, so nobody's watching.")
  tab.click("Resume")
  wait(7500ms)
  expect tab.texts(css(".wave")) == ["Marmalade", "Paloma leaves in 2", "Dotty"]
  expect tab.texts(css(".news li"))
    == ["Nori left Tango spotless, with 4 watching.", "Pip nibbled Duchess, with 4 watching."]
  wait(2s)
  expect tab.texts(css(".news li"))[0] == "Paloma couldn't wait, and left for the shrimp."
}

test "a traveler who's waved to the front is cleaned in time" {
  tab = open_paused_day()
  tab.click("Resume")
  wait(3500ms)
  tab.click("Wave Paloma to the front")
  expect tab.texts(css(".wave")) == ["Paloma leaves in 6", "Bruno", "Marmalade"]
  tab.click("Skip to dusk")
  expect saved_season(tab).station.crowd.place(:paloma) is :gone(:served, _)
}

test "a fish in line says whom it's avoiding" {
  nibbles = [
    visit(:pip, :tango, :nibbled), visit(:nori, :tango, :nibbled), visit(:nori, :duchess, :nibbled),
  ]

  // Everyone is nibbled twice, so that one honest visit doesn't change their minds.
  var season = morning_after(nibbles[..] + nibbles)
  season.open()
  season.tick()
  tab = open_with(season)
  expect tab.texts(css(".wave")) == ["Duchess avoids Nori", "Tango leaves in 7 only watching"]
  expect tab.texts(css("[data-fish=duchess] .grudge")) == ["avoids Nori"]
  tab.click("Resume")
  wait(7500ms)
  expect tab.texts(css(".news li")).has("Tango trusts neither of them, and left for the shrimp.")
}

test "the news has two lines, so a third thing in one beat isn't shown" {
  season = Plan { seed: 7, lessons: :coached, meals: [:hearty; 2] }.at_beat(9, day: 6)
  expect season.station.crowd.place(:luna) == :gone(:impatient, 9)
  expect open_with(season).texts(css(".news li")) == [
    "Nori left Duchess spotless, with 4 watching.",
    "Stiletto couldn't wait, and left for the shrimp.",
  ]
}
