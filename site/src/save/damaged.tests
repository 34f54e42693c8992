// What the page does with a save that's been damaged. rules/soundness.tests has which ones load.
import test_tabs { css }
import ../helpers/page {
  open_station, open_with, open_with_save, save_key, saved_season, unread_key, unreadable_notice,
}
import ../helpers/saves { Save, unreadable_save }
import ../helpers/seasons { Plan, seed_7_hearty, seed_7_untaught }
import ../rules/logbook { Entry }
import ../rules/season { Season }

with test_tabs

test "a save that's damaged gives a fresh season" {
  tab = open_with_save(Save(Season(7)).edited("station.day", 99))
  expect tab.is_visible("Day 1 of 10")
}

test "a save whose day would never end is put aside, and the page plays on" {
  var crowd = Season(7).station.crowd
  crowd.put(:bruno, :due(900_000))
  save = Save(Season(7)).edited("station.crowd", crowd)
  tab = open_with_save(save)
  open_station(tab)
  tab.click("Skip to dusk")
  expect tab.is_visible("Dusk on day 1") and saved_season(tab).station.beat <= 61
  expect tab.stored(:local, unread_key) == save.text
}

test "a dusk that's saved without its logbook doesn't leave the player with no move" {
  save = Save(seed_7_hearty.at_dusk()).edited("logbook", List<Entry>())
  tab = open_with_save(save)
  expect tab.texts(css(".desk button")) == ["Open for business"]
  tab.click("Hearty for Pip")
  expect tab.stored(:local, unread_key) == save.text
}

// Pip nibbled Duchess at beat 5, after eating two parasites.
test "a save with more in a visit than a fish can carry, or less than none, is put aside" {
  eaten = each(Int.max_value(), 500, 13, -1)
  save = Save(seed_7_untaught.at_beat(6)).edited("station.visits.0.eaten", eaten)
  tab = open_with_save(save)
  expect tab.is_visible("Day 1 of 10") and tab.is_visible("3 plates left today")
  expect tab.is_visible(unreadable_notice)
  tab.click("Hearty for Pip")
  expect not tab.is_visible(unreadable_notice) and tab.stored(:local, unread_key) == save.text
  tab.reload()
  expect not tab.is_visible(unreadable_notice)
}

test "the same save, unedited, goes on from where it was left" {
  tab = open_with(seed_7_untaught.at_beat(6))
  expect tab.is_visible("Paused") and saved_season(tab).station.beat == 6
  expect not tab.is_visible(unreadable_notice)
  tab.click("Skip to dusk")
  expect tab.texts(css(".youngster h2 small")) == ["7 parasites eaten", "10 parasites eaten"]
}

test "a fish can be waved past one that a save has put as far forward as a number goes" {
  dottys_ticket = "station.crowd.places.1.waiting.1"
  tab = open_with_save(Save(seed_7_untaught.at_beat(6)).edited(dottys_ticket, Int.min_value()))
  tab.click("Wave Paloma to the front")
  expect tab.texts(css(".wave")) == ["Paloma leaves in 3", "Dotty", "Bruno", "Marmalade"]
}

test "a visit at the earliest beat there is doesn't take away the day's buttons" {
  save = Save(seed_7_untaught.at_beat(6)).edited("station.visits.0.beat", Int.min_value())
  tab = open_with_save(save)
  expect tab.texts(css(".news li"))
    == ["Nori left Tango spotless, with 4 watching.", "Pip nibbled Duchess, with 4 watching."]
  tab.click("Skip to dusk")
  expect tab.is_visible("Dusk on day 1")
}

test "a logbook with the lowest reputation there is doesn't keep the player up all night" {
  tab = open_with_save(
    Save(seed_7_hearty.at_dusk()).edited("logbook.0.reputation", Int.min_value())
  )
  expect tab.texts(css(".tally .gold")) == ["−9223372036854775808"]
  tab.click("Sleep until morning")
  expect tab.is_visible("Day 2 of 10")
}

// The last day, with fish in the chairs, in line and gone. Only its own visits are kept, since each
// has numbers to change.
fn last_day() -> Season {
  season = Plan { seed: 7, lessons: :coached }.at_beat(12, day: 10)
  todays = season.station.visits.filter(visit => visit.day == 10)
  Save(season).edited("station.visits", todays).season()
}

test "whichever number of a save is changed, the page can play one that loads to its end" {
  set_time_limit(2m)
  tab = open_with(last_day())
  tab.click("The logbook")
  for save in Save(last_day()).with_one_number_changed(each(Int.min_value(), Int.max_value())) {
    if not save.is_loaded() { continue }
    tab.store(:local, save_key, save.text)
    for step in ["Skip to dusk", "Watch the full moon rise"] { tab.click(step) }
    expect tab.is_visible("Start a new season") and tab.count(css(".tally dd")) == 6
    expect tab.count(css("tbody tr")) == 10 and tab.count(css(".reputation circle")) == 10
  }
}

test "a second unreadable save is kept beside the first" {
  (first, second) = (unreadable_save(), Save(seed_7_untaught.at_beat(6)).cut_short())
  tab = open_with_save(first)
  tab.click("Feast for Pip")
  tab.store(:local, save_key, second.text)
  tab.reload()
  tab.click("Feast for Pip")
  expect tab.stored(:local, unread_key) == first.text
  expect tab.stored(:local, "{unread_key}.2") == second.text
}

test "a page that's open when its save is damaged goes on with its own season, and has no notice" {
  tab = open_with(seed_7_hearty.at_dusk(day: 6))
  tab.store(:local, save_key, unreadable_save().text)
  expect tab.is_visible("Dusk on day 6") and not tab.is_visible(unreadable_notice)
  tab.click("Sleep until morning")
  expect saved_season(tab).station.day == 7
    and tab.stored(:local, unread_key) == unreadable_save().text
}
