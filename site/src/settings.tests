import test_tabs { BrowserTab, becomes_true, css, open_blank_tab, open_tab, wait }
import ./helpers/page {
  crab_switch, open_paused_day, open_station, open_with, save_key, saved_season, store_season,
  unread_key,
}
import ./helpers/saves { Save, unreadable_save }
import ./helpers/seasons { seed_7_hearty }
import ./rules/season { Season }

with test_tabs

fn is_fast(tab: BrowserTab) -> Bool { tab.attribute("Fast", "aria-pressed") == "true" }

// The switch and Fast, as a page that's opened now finds them. It leaves a first morning saved.
fn last_choices() -> (Bool, Bool) {
  tab = open_with(Season(7))
  is_coached = tab.is_checked(crab_switch)
  open_station(tab)
  tab.click("Pause")
  choices = (is_coached, is_fast(tab))
  store_season(tab, Season(7))
  tab.close()
  choices
}

test "both are off for a new player, or without a notice if they can't be read" {
  stored: Str? = each(none, "", "tru", "1", `{"on":true}`)
  tab = open_blank_tab()
  for setting in Setting.all { tab.store(:local, setting.key, stored) }
  tab.visit("/")
  expect not tab.is_checked(crab_switch) and tab.count(css(".toast, [role=alert]")) == 0
  expect last_choices() == (false, false)
}

test "the hermit crab's switch outlasts a reload and a new season" {
  tab = open_with(Season(7))
  tab.click(crab_switch)
  tab.reload()
  tab.click("Teach Pip patience")
  expect tab.texts(css(".skill b"))[0] == "15" and tab.count(css("dialog")) == 0
  for step in ["New season", "Start over"] { tab.click(step) }
  expect tab.is_checked(crab_switch)
  tab.click(crab_switch)
  tab.reload()
  expect not tab.is_checked(crab_switch)
}

test "Fast outlasts a reload and a new season, and the day still opens paused" {
  tab = open_paused_day()
  tab.press("f")
  tab.reload()
  wait(5s)
  expect tab.is_visible("Paused") and is_fast(tab) and saved_season(tab).station.beat == 0
  tab.click("Resume")
  wait(390ms)
  expect saved_season(tab).station.beat == 0
  wait(40ms)
  expect saved_season(tab).station.beat == 1

  for step in ["New season", "Start over"] { tab.click(step) }
  open_station(tab)
  expect is_fast(tab)
  tab.click("Fast")
  tab.reload()
  expect not is_fast(tab)
}

test "changing a setting leaves the save alone, whether it's good, unreadable or not there" {
  saved: Text? = each(Save(Season(7)).text, unreadable_save().text, none)
  tab = open_blank_tab()
  tab.store(:local, save_key, saved)
  tab.visit("/")
  notices = tab.count(css(".toast"))
  tab.click(crab_switch)
  tab.press("f")
  expect tab.stored(:local, save_key) == saved and tab.stored(:local, unread_key) is none
  expect tab.count(css(".toast")) == notices and last_choices() == (true, true)
}

test "a lesson by hand goes on by hand when another tab turns on the switch" {
  tab = open_with(Season(7))
  for step in ["Teach Pip patience", "Lower the plate"] { tab.click(step) }
  open_tab("/").click(crab_switch)
  expect tab.is_visible("Pull the plate!")
  expect becomes_true(10s, () => tab.is_visible("Another plate"))
  wait(1s)
  tab.click("Another plate")
  expect tab.is_visible("Lower the plate") and saved_season(tab).plates_left == 2
  expect open_tab("/").is_checked(crab_switch)
}

test "another tab's settings don't close a question" {
  tab = open_with(Season(7))
  tab.click("Open for business")
  other = open_tab("/")
  other.click(crab_switch)
  other.press("f")
  expect tab.is_visible("Open with 3 plates unused?")
}

test "another tab's Fast neither pauses a day nor hurries it" {
  tab = open_paused_day()
  tab.click("Resume")
  open_tab("/").click("Fast")
  tab.hide()
  tab.show()
  wait(3500ms)
  expect not is_fast(tab) and saved_season(tab).station.beat == 3
}

test "a tab keeps the switch that it opened with, even if it hasn't shown it yet" {
  tab = open_with(seed_7_hearty.at_dusk())
  tab.store(:local, Setting.coached.key, "true")
  tab.click("Sleep until morning")
  expect not tab.is_checked(crab_switch)
}

test "a later page gets the last choice of each, whichever tab made it" {
  (first, second) = (open_with(Season(7)), open_tab("/"))
  first.click(crab_switch)
  second.press("f")
  expect last_choices() == (true, true)

  // Each tab changes its own setting, and not the stored one.
  second.click(crab_switch)
  expect last_choices() == (true, true)
  first.click(crab_switch)
  expect last_choices() == (false, true)
}
