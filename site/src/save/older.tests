// Saves that earlier versions of the game wrote.
import test_tabs { css }
import ../helpers/page { open_station, open_with, open_with_save, saved_season }
import ../helpers/saves { Save }
import ../helpers/seasons { Plan, at_beat, duchess_unfinished }
import ../rules/season { Season }

with test_tabs

test "a save from before there were orders has none, and its unused plates are snacks" {
  var season = Season(7)
  season.teach(:pip, :patience, :coached)
  season.open()
  season = at_beat(season, 6)
  tab = open_with_save(Save(season).without("station.orders"))
  expect tab.is_visible("2 snacks left") and tab.texts(css(".break")) == ["Break", "Break"]
  expect saved_season(tab) == season
}

test "a save from before there were second turns has the switch off" {
  tab = open_with_save(Save(duchess_unfinished()).without("station.gives_second_turns"))
  expect tab.is_visible("Paused") and not tab.is_checked("Second turns")
  tab.click("Skip to dusk")
  expect tab.texts(css(".tally dd"))[5] == "15"
}

test "a saved day stays as it was written, even if its visits now add up differently" {
  played = Plan { seed: 1, lessons: :coached, meals: [:hearty; 2] }.at_dusk(day: 9)

  // This is the season as it was saved when opinions could run past +100.
  saved = Save(played).edited("logbook.8.reputation", 54).season()
  tab = open_with(saved)
  expect tab.texts(css("#reputation b")) == ["53"]
  tab.click("Sleep until morning")
  open_station(tab)
  tab.click("Skip to dusk")

  tab.click("The logbook")
  expect tab.texts(css("tbody td"))[64..66] == ["9", "54"]
  expect saved_season(tab).logbook[..9] == saved.logbook
}
