import test_tabs { css, open_blank_tab, wait }
import ../helpers/page {
  crab_switch, open_paused_day, open_station, open_with, open_with_save, saved_season, store_season,
}
import ../helpers/saves { Save }
import ../helpers/seasons { Plan, seed_7_untaught }
import ../rules/season { Season }

with test_tabs

test "breaks outlast a reload and a skip, are blamed at dusk, and are over by the next day" {
  tab = open_paused_day()
  for who in Wrasse.all { tab.click("Put {who.title} on a break") }
  tab.reload()
  expect tab.texts(css(".break")) == ["Call back", "Call back"]
  tab.click("Skip to dusk")
  tab.reload()
  expect tab.texts(css(".tally dd")) == ["0", "0", "0", "0", "6", "0"]
  expect tab.texts(css(".youngster .gauge b")) == ["0", "0", "100", "0", "0", "100"]
  expect tab.texts(css(".tip"))
    == ["The hermit crab says: Paloma and Tango couldn't wait. Your orders kept Pip and Nori idle."]

  tab.click("Sleep until morning")
  open_station(tab)
  expect tab.texts(css(".break")) == ["Break", "Break"]
}

test "a cleaner that's called back takes a customer at the next beat" {
  tab = open_paused_day()
  for who in Wrasse.all { tab.press_in("Put {who.title} on a break", "enter") }
  tab.click("Resume")
  wait(4500ms)
  tab.click("Call Nori back")
  expect tab.texts(css(".break")) == ["Call back", "Break"]
  wait(1s)
  expect saved_season(tab).station.crowd.place(:duchess) == :being_cleaned(:nori, 0)
}

test "each snack shows on the cleaner's card at once, until there are none" {
  tab = open_with(seed_7_untaught.at_beat(4))
  for (hunger, odds, left) in [
    ("60", "19%", "3 snacks"), ("40", "14%", "2 snacks"), ("20", "9%", "1 snack"),
  ] {
    expect tab.texts(css("#pip :is(.gauge b, .odds strong)")) == ["0", "0", hunger, odds]
    expect tab.is_visible("{left} left")
    tab.press_in("Give Pip a snack", "enter")
  }

  expect tab.texts(css("#pip :is(.gauge b, .odds strong)")) == ["0", "0", "0", "4%"]
  expect tab.is_focused("Give Pip a snack") and tab.is_disabled("Give Nori a snack")
  expect tab.attribute("Give Nori a snack", "aria-describedby") == "snacks"
  tab.reload()
  expect tab.texts(css("#snacks")) == ["No snacks left"]
}

test "a cleaner that refuses a snack says why, and the next day has three plates" {
  tab = open_with(Season(7))
  tab.click(crab_switch)
  for step in ["Teach Pip patience", "Feast for Nori", "Open for business", "Pause"] {
    tab.click(step)
  }

  expect tab.is_visible("2 snacks left") and tab.texts(css("#nori .gauge b"))[2] == "20"
  for _ in 0..2 { tab.press_in("Give Nori a snack", "enter") }
  expect tab.is_visible("1 snack left") and tab.texts(css("#nori .gauge b"))[2] == "0"
  expect tab.texts(css(".crew [aria-disabled=true] + .why")) == ["Too full to eat"]
  expect tab.is_disabled("Give Nori a snack") and tab.is_enabled("Give Pip a snack")
  for step in ["Skip to dusk", "Sleep until morning"] { tab.click(step) }
  expect tab.is_visible("3 plates left today")
}

test "every order is under the picture and fits the screen, with a long line" {
  set_time_limit(2m)
  var season = Plan { seed: 41, lessons: :coached, meals: [:feast; 2] }.at_beat(23, day: 10)
  for fish in season.station.crowd.line() { season.send(fish, :nori) }
  season.set_break(:nori, true)
  tab = open_with_save(Save(season).edited("plates_left", 3))
  for width in [320, 360, 520, 700, 1000, 1280] {
    tab.resize(width, 720)
    expect not tab.overflows_horizontally(css("html, .desk, .member, .waiter, .wave"))
    picture = tab.bounding_box(css(".scene"))
    for box in tab.bounding_boxes(css(":is(.crew, .line) button")) {
      expect box.y > picture.y + picture.height and box.width >= 24.0 and box.height >= 24.0
    }
  }

  // A laptop shows the picture, the front of the line and both cleaners' odds together.
  for box in [tab.bounding_boxes(css(".waiter"))[0], tab.bounding_box(css("#nori .odds"))] {
    expect box.y + box.height <= 720.0
  }
}

test "a finger can give each order on a phone" {
  set_time_limit(2m)
  tab = open_blank_tab()
  tab.add_touch_screen()
  tab.resize(360, 740)
  store_season(tab, Plan { seed: 5 }.at_beat(4, day: 3))
  tab.visit("/")
  for step in ["Send Bristle to Nori", "Put Pip on a break", "Give Nori a snack"] { tab.tap(step) }
  expect tab.texts(css(".wave .sent, .resting, #snacks"))
    == ["Call back", "2 snacks left", "for Nori"]
  expect tab.bounding_box("Send Bristle to Nori").height >= 36.0
}
