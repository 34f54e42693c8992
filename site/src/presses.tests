// What a stray press may cost, tried on every control that the page shows. A lesson's own button
// and keys are tried in lesson/lesson.tests.
import test_tabs { BrowserTab, becomes_true, css, open_blank_tab, wait }
import ./helpers/page {
  controls, crab_switch, open_paused_day, open_with, save_key, saved_season, store_season,
}
import ./helpers/saves { Save }
import ./helpers/seasons { seed_7_untaught }
import ./rules/cast { Fish }
import ./rules/cleaner { Meal }
import ./rules/season { Season }
import ./settings { Setting }

with test_tabs

// Loads the page afresh with this season, or with nothing saved, and with the hermit crab teaching.
fn go_back_to(tab: BrowserTab, season: Season?) {
  tab.store(:local, save_key, season.map(it => Save(it).text))
  tab.store(:local, Setting.coached.key, "true")
  tab.visit("/")
}

fn plates_spent(tab: BrowserTab) -> Int { 3 - saved_season(tab).plates_left }

fn with_a_line() -> Season { seed_7_untaught.at_beat(6) }

test "a double click on Snack spends one plate, and a click a second later spends another" {
  tab = open_with(seed_7_untaught.at_beat(2))
  expect tab.texts(css("#pip .gauge b"))[2] == "64"
  tab.double_click("Give Pip a snack")
  expect tab.texts(css("#pip .gauge b"))[2] == "44" and tab.is_visible("2 snacks left")
  wait(1s)
  tab.click("Give Pip a snack")
  expect tab.texts(css("#pip .gauge b"))[2] == "24" and tab.is_visible("1 snack left")
}

test "a double click on Teach spends one plate, and a quick click on another Teach counts" {
  tab = open_with(Season(7))
  tab.click(crab_switch)
  tab.double_click("Teach Pip patience")
  expect tab.texts(css(".skill b")) == ["15", "0", "0", "0"]
  expect tab.is_visible("2 plates left today")
  tab.click("Teach Nori patience")
  expect tab.texts(css(".skill b")) == ["15", "0", "12", "0"]
  expect tab.is_visible("1 plate left today")
}

test "a double click on any control spends just the plates that one click does, and one at most" {
  set_time_limit(2m)
  (season, spenders) = each((Season(7), 4), (with_a_line(), 2))
  tab = open_blank_tab()
  go_back_to(tab, season)
  var found = 0
  for control in controls(tab) {
    go_back_to(tab, season)
    tab.click(control)
    cost = plates_spent(tab)
    found += cost
    go_back_to(tab, season)
    tab.double_click(control)
    expect plates_spent(tab) == cost and cost <= 1
  }

  expect found == spenders
}

// A season, and two of its buttons that each spend a plate at once.
fn each_spender() -> (Season, Text, Text) {
  each(
    (Season(7), "Teach Nori poise", "Teach Nori patience"),
    (with_a_line(), "Give Nori a snack", "Give Pip a snack"),
  )
}

test "two clicks within half a second spend one plate, and two that are a second apart spend two" {
  (season, button, _) = each_spender()
  (gap, cost) = each((0ms, 1), (200ms, 1), (500ms, 1), (1s, 2))
  tab = open_blank_tab()
  go_back_to(tab, season)
  tab.click(button)
  wait(gap)
  tab.click(button)
  expect plates_spent(tab) == cost
}

test "a double tap spends one plate, and a tap a second later spends another" {
  set_time_limit(2m)
  (season, button, _) = each_spender()
  tab = open_blank_tab()
  tab.add_touch_screen()
  tab.resize(360, 740)
  go_back_to(tab, season)
  for (gap, cost) in [(0ms, 1), (200ms, 1), (1s, 2)] {
    wait(gap)
    tab.tap(button)
    expect plates_spent(tab) == cost
  }
}

test "quick clicks that go from one button to another each spend a plate, and so do quick keys" {
  (season, button, other) = each_spender()
  tab = open_blank_tab()
  go_back_to(tab, season)
  for target in [button, other, button] { tab.click(target) }
  expect plates_spent(tab) == 3

  go_back_to(tab, season)
  tab.click(other)
  for key in ["enter", "space"] { tab.press_in(other, key) }
  expect plates_spent(tab) == 3
}

test "a late click on Pause doesn't skip the report at dusk" {
  tab = open_paused_day()
  for step in ["Fast", "Resume"] { tab.click(step) }
  expect becomes_true(30s, () => tab.is_visible("Dusk on day 1"))
  wait(200ms)
  tab.click("Sleep until morning")
  expect tab.is_visible("Dusk on day 1") and tab.has_text(css(".tip"), "Pip has a taste for slime")
  wait(1300ms)
  tab.click("Sleep until morning")
  expect tab.is_visible("Day 2 of 10")
}

// Loads this day at the beat before its dusk, and sets it playing.
fn play_last_beat(tab: BrowserTab, day: Int) {
  dusk = seed_7_untaught.at_dusk(day: day)
  go_back_to(tab, seed_7_untaught.at_beat(dusk.station.beat - 1, day: day))
  tab.click("Resume")
}

fn wait_for_dusk(tab: BrowserTab) { expect becomes_true(2s, () => tab.count(css(".tip")) == 1) }

test "whatever is clicked just after dusk comes by itself, the report stays" {
  set_time_limit(2m)
  (tab, day) = (open_blank_tab(), each(1, 10))
  go_back_to(tab, seed_7_untaught.at_dusk(day: day))
  for control in controls(tab) {
    play_last_beat(tab, day)
    wait_for_dusk(tab)
    tab.click(control)
    wait(2s)
    expect tab.is_visible("Dusk on day {day}")
  }
}

test "such a dusk ignores clicks and keys for one second, however many, and no longer" {
  (tab, day) = (open_blank_tab(), each(1, 10))
  play_last_beat(tab, day)
  if each(false, true) { tab.click("Fast") }
  wait_for_dusk(tab)
  for _ in 0..3 {
    wait(300ms)
    tab.click(css(".desk button"))
    for key in ["enter", "space"] { tab.press_in(css(".desk button"), key) }
    expect saved_season(tab).phase == :evening
  }

  wait(100ms)
  tab.click(css(".desk button"))
  expect saved_season(tab).phase == (if day == 10 { :over } else { :morning })
}

test "after a skip, or on a page that opens at dusk, the first press counts" {
  (tab, day) = (open_blank_tab(), each(1, 10))
  play_last_beat(tab, day)
  if each(false, true) {
    tab.click("Skip to dusk")
  } else {
    wait_for_dusk(tab)
    tab.reload()
  }

  tab.click(css(".desk button"))
  expect saved_season(tab).phase == (if day == 10 { :over } else { :morning })
}

// Bruno is at the front of the line, and is sent to Nori.
fn with_an_order() -> Season {
  var season = with_a_line()
  season.send(:bruno, :nori)
  season
}

test "whatever is pressed, nothing is saved unless the page shows a change" {
  set_time_limit(3m)
  (season, idle_presses) = each((none, 9), (some(with_a_line()), 9), (some(with_an_order()), 9))
  tab = open_blank_tab()
  go_back_to(tab, season)
  saved = tab.stored(:local, save_key)
  pictured = Fish.all.filter(fish => tab.count(css("[data-fish={fish.name}] .name")) == 1)
  var found = 0
  for target in controls(tab) + pictured.map(fish => css("[data-fish={fish.name}]")) {
    go_back_to(tab, season)
    before = tab.screen()
    tab.click(target)
    if tab.screen() != before { continue }
    found += 1
    expect tab.stored(:local, save_key) == saved
  }

  expect found == idle_presses
}

test "a press is a move if it changes the newest save, even one that this tab hasn't heard of" {
  var fed = Season(7)
  fed.choose_meal(:pip, :feast)
  tab = open_blank_tab()
  go_back_to(tab, Season(7))
  store_season(tab, fed, is_heard: false)
  meal = each(Meal.light, Meal.feast)
  tab.click("{meal.title} for Pip")
  expect saved_season(tab).station.cleaner(:pip).meal == meal
  expect tab.attribute("{meal.title} for Pip", "aria-pressed") == "true"
}
