// Second turns, as the player sees them. rules/turns.tests has who gets one.
import test_tabs { BrowserTab, css, open_blank_tab, wait }
import ../helpers/page { open_paused_day, open_station, open_with, saved_season, store_season }
import ../helpers/seasons { Plan, at_beat, at_dusk, duchess_unfinished, seed_7_untaught }
import ../rules/cast { Wrasse }

with test_tabs

fn play_beats(tab: BrowserTab, count: Int) {
  tab.click("Resume")
  wait(1s * count + 500ms)
  tab.click("Pause")
}

test "an unfinished local is back in line with a mark, and each turn is a visit of its own" {
  tab = open_paused_day()
  expect not tab.is_checked("Second turns")
  tab.click("Second turns")
  play_beats(tab, 4)
  for _ in 0..3 { tab.press_in("Give Pip a snack", "enter") }
  play_beats(tab, 2)
  expect tab.texts(css(".wave"))
    == ["Bruno", "Marmalade", "Paloma leaves in 3", "Dotty", "Duchess second turn"]
  expect tab.texts(css("#waiter-duchess .facts span")) == ["1 parasite", "Pip +6", "Nori 0"]
  expect tab.count(css("[data-fish=duchess].in-line")) == 1

  tab.click("Skip to dusk")
  expect tab.texts(css(".tally dd"))[1..] == ["3", "1", "2", "1", "16"]
  expect tab.texts(css("#duchess .opinion b")) == ["+31", "−12"]
  tab.click("About Duchess")
  expect tab.texts(css(".memories span")).filter(it => not it.starts_with("I watched"))
    == ["Pip left me spotless.", "Pip got too full to finish me."]
}

test "a fish keeps its second turn and its order through the switch and a reload" {
  tab = open_with(at_beat(duchess_unfinished(), 6))
  tab.click("Second turns")
  tab.click("Send Duchess to Nori")
  tab.reload()
  expect tab.texts(css(".wave"))[0] == "Duchess for Nori second turn"
  expect not tab.is_checked("Second turns") and saved_season(tab).station.beat == 6
  tab.click("Skip to dusk")
  expect tab.texts(css("#duchess .opinion b")) == ["+6", "+20"]
}

test "the switch can be changed while the day plays, which goes on at its own pace" {
  var season = duchess_unfinished()
  season.set_second_turns(false)
  tab = open_with(season)
  tab.click("Resume")
  wait(700ms)
  tab.click("Second turns")
  wait(500ms)
  expect tab.texts(css(".again")) == ["second turn"] and saved_season(tab).station.beat == 6

  // The focus is still on the switch.
  tab.press("p")
  expect tab.is_visible("Paused")
}

test "the news can have two lines about one fish" {
  tab = open_with(Plan { seed: 5, meals: [:feast; 2], second_turns: true }.at_beat(19))
  play_beats(tab, 1)
  expect tab.texts(css(".news li"))
    == ["Pip left Duchess spotless.", "Nori got too full to finish Duchess."]
}

test "a fish that's left in line for its second turn counts as gone elsewhere" {
  tab = open_with(Plan { seed: 18, meals: [:feast; 2], second_turns: true }.at_beat(14))
  expect tab.texts(css(".wave")) == ["Bruno second turn"]
  for who in Wrasse.all { tab.click("Put {who.title} on a break") }
  tab.click("Skip to dusk")
  figures = tab.texts(css(".tally dd"))
  expect figures[2] == "1" and figures[4] == "2"
  expect tab.count(css("[data-fish=bruno] .parasite")) == 1
}

test "the switch outlasts a night and a reload, but not a season" {
  tab = open_with(at_dusk(duchess_unfinished()))
  expect not tab.is_visible("Second turns")
  tab.click("Sleep until morning")
  tab.reload()
  open_station(tab)
  expect tab.is_visible("Day 2 of 10") and tab.is_checked("Second turns")
  for step in ["New season", "Start over"] { tab.click(step) }
  open_station(tab)
  expect tab.is_visible("Day 1 of 10") and not tab.is_checked("Second turns")
}

test "a finger can reach the switch, which stays put as the line grows" {
  set_time_limit(2m)
  tab = open_blank_tab()
  tab.add_touch_screen()
  tab.resize(each(320, 700), 740)
  store_season(tab, seed_7_untaught.at_opening())
  tab.visit("/")
  box = tab.bounding_box(css(".lead label"))
  expect box.height >= 36.0
  store_season(tab, at_beat(duchess_unfinished(), 6))
  expect tab.bounding_box(css(".lead label")) == box
  tab.tap("Send Duchess to Nori")
  expect not tab.overflows_horizontally(css("html, .desk, .lead, .waiter, .wave"))
  tab.tap("Second turns")
  expect not saved_season(tab).station.gives_second_turns
}
