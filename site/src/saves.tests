// What a player finds on coming back to a save that's been damaged, or one that hasn't.
import json
import test_tabs { css, open_tab, wait }
import ./helpers/page {
  open_with, open_with_save, opening_steps, save_key, saved_season, unread_key,
}
import ./helpers/saves { Save }
import ./helpers/seasons { Plan, seed_7_hearty, seed_7_untaught }
import ./rules/season { Season }

with test_tabs

const notice = "Your saved season couldn't be read, so this is a new one."

// Pip nibbled Duchess at beat 5, after eating two parasites.
test "a save with more in a visit than a fish can carry, or less than none, is put aside" {
  eaten = each(Int.max_value(), 500, 13, -1)
  save = Save(seed_7_untaught.at_beat(6)).edited("station.visits.0.eaten", eaten)
  tab = open_with_save(save)
  expect tab.is_visible("Day 1 of 10") and tab.is_visible("3 plates left today")
  expect tab.is_visible(notice)
  tab.click("Hearty for Pip")
  expect not tab.is_visible(notice) and tab.stored(:local, unread_key) == save.text
  tab.reload()
  expect not tab.is_visible(notice)
}

test "the same save, unedited, goes on from where it was left" {
  tab = open_with(seed_7_untaught.at_beat(6))
  expect tab.is_visible("Paused") and saved_season(tab).station.beat == 6
  expect not tab.is_visible(notice)
  tab.click("Skip to dusk")
  expect tab.texts(css(".youngster h2 small")) == ["7 parasites eaten", "10 parasites eaten"]
}

test "a fish can be waved past one that a save has put as far forward as a number goes" {
  dottys_ticket = "station.crowd.places.1.waiting.1"
  tab = open_with_save(Save(seed_7_untaught.at_beat(6)).edited(dottys_ticket, Int.min_value()))
  tab.click("Wave Paloma to the front")
  expect tab.texts(css(".wave")) == ["Paloma leaves in 3", "Dotty", "Bruno", "Marmalade"]
}

test "a visit at the earliest beat there is doesn't take away the day's buttons" {
  save = Save(seed_7_untaught.at_beat(6)).edited("station.visits.0.beat", Int.min_value())
  tab = open_with_save(save)
  expect tab.texts(css(".news li"))
    == ["Nori left Tango spotless, with 4 watching.", "Pip nibbled Duchess, with 4 watching."]
  tab.click("Skip to dusk")
  expect tab.is_visible("Dusk on day 1")
}

test "a logbook with the lowest reputation there is doesn't keep the player up all night" {
  tab = open_with_save(
    Save(seed_7_hearty.at_dusk()).edited("logbook.0.reputation", Int.min_value())
  )
  expect tab.texts(css(".tally .gold")) == ["−9223372036854775808"]
  tab.click("Sleep until morning")
  expect tab.is_visible("Day 2 of 10")
}

// The last day, with fish in the chairs, in line and gone. Only its own visits are kept, since each
// has numbers to change.
fn last_day() -> Season {
  season = Plan { seed: 7, lessons: :coached }.at_beat(12, day: 10)
  todays = season.station.visits.filter(visit => visit.day == 10)
  Save(season).edited("station.visits", todays).season()
}

test "whichever number of a save is changed, the page can play one that loads to its end" {
  set_time_limit(2m)
  tab = open_with(last_day())
  tab.click("The logbook")
  for save in Save(last_day()).with_one_number_changed(each(Int.min_value(), Int.max_value())) {
    if not save.is_loaded() { continue }
    tab.store(:local, save_key, save.text)
    for step in ["Skip to dusk", "Watch the full moon rise"] { tab.click(step) }
    expect tab.is_visible("Start a new season") and tab.count(css(".tally dd")) == 6
    expect tab.count(css("tbody tr")) == 10 and tab.count(css(".reputation circle")) == 10
  }
}

fn cut_short() -> Save { Save(seed_7_hearty.at_dusk(day: 6)).cut_short() }

test "the notice stays until it's dismissed, and a reload before any move brings it back" {
  saved = each(cut_short().text, "", "null")
  tab = open_with_save(Save { text: saved })
  wait(1h)
  expect tab.texts(css("[aria-live=polite] .toast")) == ["{notice} OK ×"]
  tab.click(each("OK", "Dismiss"))
  tab.hide()
  tab.show()
  wait(1s)
  expect not tab.is_visible(notice) and tab.stored(:local, save_key) == saved
  tab.reload()
  expect tab.is_visible(notice)
}

test "any move ends the notice, even one that can't be saved" {
  tab = open_with_save(cut_short())
  tab.set_storage_full(each(false, true))
  steps = each<List<Text>>(
    ["Feast for Nori"],
    opening_steps,
    ["New season", "Start over"],
    ["Teach Pip poise", "Lower the plate"],
  )
  for step in steps {
    expect tab.is_visible(notice)
    tab.click(step)
  }

  wait(10s)
  expect not tab.is_visible(notice)
}

test "the breakfast that's already chosen, or a fish in the morning, leaves the notice and the save" {
  tab = open_with_save(cut_short())
  for target in ["Light for Pip", css("[data-fish=dotty]")] {
    tab.click(target)
    wait(1s)
    expect tab.is_visible(notice) and tab.stored(:local, save_key) == cut_short().text
    expect tab.stored_keys(:local) == [save_key]
  }

  tab.click("Feast for Pip")
  expect not tab.is_visible(notice)
}

test "a second unreadable save is kept beside the first" {
  (first, second) = (cut_short(), Save(seed_7_untaught.at_beat(6)).cut_short())
  tab = open_with_save(first)
  tab.click("Feast for Pip")
  tab.store(:local, save_key, second.text)
  tab.reload()
  tab.click("Feast for Pip")
  expect tab.stored(:local, unread_key) == first.text
  expect tab.stored(:local, "{unread_key}.2") == second.text
}

test "a first visit has no notice, and nor has a season that's started over" {
  tab = open_tab("/")
  expect not tab.is_visible(notice)
  for step in ["New season", "Start over"] { tab.click(step) }
  expect not tab.is_visible(notice)
  tab.reload()
  expect not tab.is_visible(notice)
}

test "a move in another tab ends the notice in this one" {
  tab = open_with_save(cut_short())
  other = open_tab("/")
  expect tab.is_visible(notice) and other.is_visible(notice)
  other.click("Hearty for Pip")
  expect not tab.is_visible(notice)
}

test "a page that's open when its save is damaged goes on with its own season, and has no notice" {
  tab = open_with(seed_7_hearty.at_dusk(day: 6))
  tab.store(:local, save_key, cut_short().text)
  expect tab.is_visible("Dusk on day 6") and not tab.is_visible(notice)
  tab.click("Sleep until morning")
  expect saved_season(tab).station.day == 7 and tab.stored(:local, unread_key) == cut_short().text
}

test "the notice is in view without scrolling, and covers neither a control nor a lesson" {
  set_time_limit(2m)
  (width, height) = each((360, 640), (1280, 720))
  tab = open_with_save(cut_short())
  tab.resize(width, height)
  wait(1s)
  box = tab.bounding_box(css(".toast"))
  expect 0.0 <= box.x and box.x + box.width <= F64(width)
  expect 0.0 <= box.y and box.y + box.height <= F64(height)
  expect not tab.bounding_boxes(css(":is(header, main) :is(button, input)"))
    .any(it => it.overlaps(box))

  tab.click("Teach Pip poise")
  wait(1s)
  expect not tab.bounding_box(css(".toast")).overlaps(tab.bounding_box(css("dialog svg")))
}
