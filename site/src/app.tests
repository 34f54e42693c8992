import test_tabs { css }
import ./helpers { open_with }
import ./rules/cast { Fish }
import ./rules/season { Season }

with test_tabs

test "the first morning shows the first day's customers, with all their parasites" {
  season = Season(7)
  tab = open_with(season)
  expect tab.texts(css("[data-fish] .name"))
    == ["Bruno", "Dotty", "Marmalade", "Duchess", "Paloma", "Tango"]
  for fish in Fish.all {
    expect tab.count(css("[data-fish={fish.name}] .parasite")) == season.station.parasites.on(fish)
  }
}
