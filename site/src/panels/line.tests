import test_tabs { BrowserTab, css, wait }
import ../helpers/page { open_with, saved_season }
import ../helpers/saves { morning_after }
import ../helpers/seasons { Plan, at_beat, seed_7_untaught }
import ../helpers/visits { visit }

with test_tabs

fn open_at_beat_six() -> BrowserTab { open_with(seed_7_untaught.at_beat(6)) }

fn pressed(tab: BrowserTab) -> List<Text> { tab.texts(css(".send [aria-pressed=true]")) }

test "a fish shows its parasites and opinions, and its order outlasts a reload and a skip" {
  tab = open_at_beat_six()
  expect tab.texts(css(".wave")) == ["Bruno", "Marmalade", "Paloma leaves in 3", "Dotty"]
  expect tab.texts(css("#waiter-bruno .facts span")) == ["5 parasites", "Pip −6", "Nori +5"]
  tab.click("Send Bruno to Nori")
  tab.reload()
  expect tab.texts(css(".wave"))[0] == "Bruno for Nori" and saved_season(tab).station.beat == 6
  expect pressed(tab) == ["Nori", "Either", "Either", "Either"]
  tab.click("Skip to dusk")
  expect tab.texts(css(".youngster h2 small")) == ["8 parasites eaten", "8 parasites eaten"]
}

test "Either takes the mark off a fish, and leaves it at the front" {
  tab = open_at_beat_six()
  tab.click("Send Dotty to Nori")
  expect tab.texts(css(".wave"))[0] == "Dotty for Nori"
  tab.click("Send Dotty to either")
  expect tab.texts(css(".wave")) == ["Dotty", "Bruno", "Marmalade", "Paloma leaves in 3"]
}

test "a fish can be sent while the day plays, which goes on at its own pace" {
  tab = open_at_beat_six()
  tab.click("Resume")
  wait(700ms)
  tab.click("Send Dotty to Pip")
  wait(500ms)
  expect saved_season(tab).station.crowd.place(:dotty) == :being_cleaned(:pip, 0)
  expect saved_season(tab).station.beat == 7 and tab.is_visible("Pause")
}

test "a fish that can't be sent to a cleaner says why" {
  tab = open_with(Plan { seed: 5 }.at_beat(4, day: 3))
  expect tab.texts(css(".line .why")) == ["Doesn't trust Pip."]
  expect tab.attribute("Send Bristle to Pip", "aria-describedby") == "why-bristle"
  expect tab.is_disabled("Send Bristle to Pip")
  tab.click("Send Bristle to Nori")
  tab.press_in("Send Bristle to Pip", "enter")
  expect tab.texts(css(".wave"))[0] == "Bristle for Nori avoids Pip"
}

test "a fish that trusts neither can't be sent at all" {
  var season = morning_after([visit(:pip, :tango, :nibbled), visit(:nori, :tango, :nibbled)])
  season.open()
  tab = open_with(at_beat(season, 1))
  expect tab.texts(css("#why-tango")) == ["Doesn't trust Pip or Nori."]
  expect tab.texts(css(".send [aria-disabled=true]")) == ["Pip", "Nori"]
}

test "on any day, each fish in line has its own figures" {
  season = Plan { seed: 41, lessons: :coached, meals: [:feast; 2] }.at_beat(23, day: each(2, 6, 10))
  tab = open_with(season)
  expect not season.station.crowd.line().is_empty()
  for fish in season.station.crowd.line() {
    expect tab.texts(css("#waiter-{fish.name} .facts b"))
      == tab.texts(css("#{fish.name} .opinion b"))
    expect tab.texts(css("#waiter-{fish.name} .facts span"))[0]
      .starts_with("{tab.count(css("[data-fish={fish.name}] .parasite"))} parasite")
  }
}

test "the focus follows a fish that's sent, and a double click sends no other" {
  set_time_limit(2m)
  tab = open_at_beat_six()
  tab.resize(each(360, 1280), 900)
  expect tab.bounding_box("Send Dotty to Nori").height >= 24.0
  tab.press_in("Send Dotty to Nori", "enter")
  expect tab.is_focused("Send Dotty to Nori")
  tab.press("tab")
  tab.press("space")
  expect pressed(tab) == ["Either", "Either", "Either", "Either"]

  tab.double_click("Send Marmalade to Pip")
  expect tab.texts(css(".wave")) == ["Marmalade for Pip", "Dotty", "Bruno", "Paloma leaves in 3"]
}
