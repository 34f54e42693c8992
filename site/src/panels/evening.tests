import test_tabs { BrowserTab, css, wait }
import ../helpers/page { no_way_back, open_paused_day, open_station, open_with, saved_season }
import ../helpers/seasons { Plan, seed_7_hearty }
import ../rules/cast { Wrasse }
import ../rules/season { Season }

with test_tabs

test "dusk adds up the day" {
  tab = open_paused_day()
  tab.click("Skip to dusk")
  expect tab.texts(css(".tally dd")) == ["+3", "4", "0", "1", "1", "17"]
  expect tab.has_text(css(".tip"), "Pip has a taste for slime, and nibbled 1 customer.")
  tab.click("Sleep until morning")
  expect tab.has_text(css(".forecast"), "Expect 8 customers today")
  expect tab.has_text(css(".forecast"), "New on the reef: Bristle and Dash.")
}

test "a later dusk shows the change since the day before" {
  season = seed_7_hearty.at_dusk(day: 3)
  (before, now) = (season.logbook[1].reputation, season.logbook[2].reputation)
  expect 0 < before < now
  expect open_with(season).texts(css(".tally dd"))[0] == "+{now - before}"
}

test "the season ends after ten days, with its friends around, and can be played again" {
  tab = open_with(seed_7_hearty.at_dusk(day: 10))
  tab.click("Watch the full moon rise")
  station = saved_season(tab).station
  totals = tab.texts(css(".tally dd"))
  expect totals[1] == "{station.visits.count(visit => visit.ending == :spotless)}"
  expect totals[2] == "{station.visits.count(visit => visit.ending == :unfinished)}"
  expect totals[3] == "{station.visits.count(visit => visit.ending == :nibbled)}"

  // Six fish are about on day 1, then 8, 9, 10 and 11, and all 12 on the last five days.
  expect totals[4] == "{104 - station.visits.size}"
  expect totals[5] == "{station.parasites.eaten[0] + station.parasites.eaten[1]}"
  guests = tab.count(css("[data-fish] .name"))
  expect guests > 0 and tab.has_text(css(".tip"), "and {guests} of your 12 regulars")

  tab.click("Start a new season")
  tab.click("Start over")
  expect tab.is_visible("Day 1 of 10") and saved_season(tab).station.visits.is_empty()
}

test "lessons and waves can make the station the pride of the reef" {
  tab = open_with(Plan { seed: 1, lessons: :coached, waves: true }.at_dusk(day: 10))
  tab.click("Watch the full moon rise")
  expect tab.texts(css(".desk h2")) == ["The season ends: The pride of the reef"]
  expect tab.texts(css(".tally .gold")) == ["70"]
  expect tab.has_text(css(".tip"), "and 11 of your 12 regulars came to watch it")
}

fn tip_shown(tab: BrowserTab) -> Text {
  tab.texts(css(".tip"))[0].replace("The hermit crab says: ", "")
}

test "the tip offers nothing bigger than a feast" {
  dusk = Plan { seed: 6, lessons: :coached, meals: [:feast, :hearty] }.at_dusk()
  expect tip_shown(open_with(dusk))
    == "Pip has a taste for slime, and nibbled 1 customer. Teach some patience."
}

test "the tip offers a break where there's no smaller breakfast" {
  dusk = Plan { seed: 8, lessons: :coached, meals: [:light, :skipped] }.at_dusk(day: 9)
  expect tip_shown(open_with(dusk))
    == "Nori got too full to finish the job. Give Nori a break between customers."
}

test "the tip doesn't take closing time for lost faith" {
  plan = Plan { seed: 31, lessons: :coached, meals: [:hearty; 2], waves: true }
  expect tip_shown(open_with(plan.at_dusk(day: 4))) == "Bruno was still in line at closing time."
}

test "the last day's tip says how the day went, and no more" {
  dusk = Plan { seed: 1, lessons: :coached, meals: [:hearty; 2] }.at_dusk(day: 10)
  expect tip_shown(open_with(dusk)) == "Paloma, Tango, Dash, Stiletto and Captain couldn't wait."
}

fn play_a_day(tab: BrowserTab) -> Text {
  open_station(tab)
  tab.click("Skip to dusk")
  tip_shown(tab)
}

test "once all twelve distrust both cleaners, each dusk and morning says so, to the season's end" {
  set_time_limit(2m)
  tab = open_with(Season(2))
  for who in Wrasse.all { tab.click("None for {who.title}") }
  for _ in 1..=5 {
    _ = play_a_day(tab)
    tab.click("Sleep until morning")
  }

  expect play_a_day(tab)
    == "Pip has a taste for slime, and nibbled 2 customers."
      + " Teach some patience, or serve a bigger breakfast."
  tab.click("Sleep until morning")
  expect tab.texts(css(".forecast"))[0].starts_with("Expect ")
  expect play_a_day(tab) == "Pip has a taste for slime, and nibbled 1 customer. {no_way_back}"

  everyone = "Bruno, Dotty, Marmalade, Duchess, Bristle, Morris, Paloma, Tango, Dash, Stiletto,"
    + " Captain and Luna"
  for _ in 8..=10 {
    tab.click("Sleep until morning")
    expect tab.texts(css(".forecast")) == [no_way_back]
    tab.reload()
    expect tab.texts(css(".forecast")) == [no_way_back]
    expect play_a_day(tab)
      == "{everyone} had lost faith in both cleaners, and went to the shrimp. {no_way_back}"
    expect tab.texts(css(".tally dd")) == ["0", "0", "0", "0", "12", "0"]
  }

  tab.click("Watch the full moon rise")
  expect tab.has_text(css(".tip"), "nobody has come to watch it with Pip and Nori.")
}
