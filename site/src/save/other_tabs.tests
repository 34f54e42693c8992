// Two tabs share one save, so a move in either is a move in both.
import test_tabs { css, open_tab, wait }
import ../helpers/page {
  crab_switch, open_paused_day, open_station, open_with, save_key, saved_season, store_season,
}
import ../helpers/seasons { at_beat, at_dusk, seed_7_hearty, seed_7_untaught }
import ../rules/season { Season }

with test_tabs

test "a question about today's plates can't waste tomorrow's" {
  tab = open_with(Season(7))
  tab.click("Open for business")
  expect tab.is_visible("Open with 3 plates unused?")

  other = open_tab("/")
  open_station(other)
  for step in ["Skip to dusk", "Sleep until morning"] { other.click(step) }

  expect not tab.is_visible("Open with 3 plates unused?")
}

test "a question about a finished season can't erase the next one" {
  tab = open_with(seed_7_hearty.at_dusk(day: 10))
  for step in ["Watch the full moon rise", "Start a new season"] { tab.click(step) }
  expect tab.is_visible("Start over")

  other = open_tab("/")
  for step in ["Start a new season", "Start over"] { other.click(step) }
  expect not tab.is_visible("Start over")
}

test "a lesson doesn't take the credit for another tab's" {
  tab = open_with(Season(7))
  for step in ["Teach Pip patience", "Lower the plate"] { tab.click(step) }
  wait(500ms)
  tab.click("Pull the plate!")
  expect tab.has_text(css("body"), "nothing to learn. Patience 0.")

  other = open_tab("/")
  other.click(crab_switch)
  other.click("Teach Pip patience")
  expect not tab.has_text(css("body"), "nothing to learn. Patience +15.")
}

test "with nothing saved, the breakfast that's already chosen leaves another tab's lesson open" {
  (tab, other) = (open_tab("/"), open_tab("/"))
  tab.click("Teach Pip patience")
  other.click("Light for Pip")
  expect tab.is_visible("Lower the plate") and tab.stored(:local, save_key) is none
  other.click("Feast for Pip")
  expect tab.count(css("dialog")) == 0 and saved_season(tab).station.cleaner(:pip).meal == :feast
}

// Each move that another tab can make on a first morning, and a whole day of them.
fn moved_on(morning: Season) -> List<Season> {
  var taught = morning, fed = morning, opened = morning
  taught.teach(:pip, :patience, :coached)
  fed.choose_meal(:nori, :feast)
  opened.open()
  var slept = at_dusk(opened)
  slept.sleep()
  [taught, fed, opened, at_dusk(opened), slept, Season(8)]
}

test "whatever another tab does, this one drops what it had begun, and saves nothing" {
  set_time_limit(2m)
  steps =
    each("New season", "Open for business", "Teach Pip poise", "Teach Pip poise,Lower the plate")
  later = moved_on(Season(7))[each(0..6)]
  tab = open_with(Season(7))
  for step in steps.split(',') { tab.click(step) }
  expect tab.count(css("dialog")) == 1

  store_season(tab, later)
  wait(10s)
  expect tab.count(css("dialog")) == 0 and saved_season(tab) == later
}

test "a tab that was frozen catches up as it's shown" {
  tab = open_with(Season(7))
  tab.click("New season")
  tab.hide()
  store_season(tab, seed_7_hearty.at_dusk(day: 3), is_heard: false)
  tab.show()
  expect tab.count(css("dialog")) == 0 and tab.is_visible("Day 3 of 10")
}

test "looking away loses neither a question nor the moves that couldn't be saved" {
  tab = open_with(Season(7))
  tab.set_storage_full(each(false, true))
  for step in ["Feast for Pip", "Light for Nori", "Open for business"] { tab.click(step) }
  tab.hide()
  tab.show()
  expect tab.is_visible("Open with 3 plates unused?")
  tab.click("Keep teaching")
  expect tab.attribute("Feast for Pip", "aria-pressed") == "true"
}

test "a lesson ends if another tab opens the station" {
  tab = open_with(Season(7))
  tab.click("Teach Pip poise")
  open_station(open_tab("/"))
  expect tab.count(css("dialog")) == 0
}

test "two tabs don't run the day twice as fast" {
  first = open_paused_day()
  second = open_tab("/")
  first.click("Resume")
  wait(500ms)
  second.click("Resume")
  wait(5s)
  expect saved_season(first).station.beat == 5
  expect first.texts(css(".wave")) == second.texts(css(".wave"))
}

test "two tabs' orders add up, and one for a fish that has left the line is dropped" {
  first = open_with(seed_7_untaught.at_beat(6))
  second = open_tab("/")
  first.click("Send Dotty to Nori")
  second.click("Send Paloma to Pip")
  expect first.texts(css(".wave .sent")) == ["for Pip", "for Nori"]

  later = at_beat(saved_season(first), 7)
  store_season(first, later, is_heard: false)
  first.click("Send Paloma to Nori")
  expect saved_season(first) == later
}

test "the switch is a move, so another tab shows it and pauses" {
  first = open_paused_day()
  second = open_tab("/")
  first.click("Resume")
  second.click("Second turns")
  expect first.is_checked("Second turns") and first.is_visible("Paused")
}
