import test_tabs { css, wait }
import ../helpers/page { crab_switch, open_paused_day, open_with }
import ../helpers/saves { Save }
import ../helpers/seasons { Plan, at_beat }
import ../rules/cleaner { Cleaner }
import ../rules/season { Season }

with test_tabs

test "breakfast changes one youngster's hunger and odds, and is only served in the morning" {
  var season = Season(7)
  season.teach(:pip, :patience, :caught)
  season.teach(:pip, :poise, :coached)
  tab = open_with(season)
  tab.click("Hearty for Pip")
  expect tab.texts(css("#pip .gauge b")) == ["20", "15", "40"]
  expect tab.texts(css("#pip dd")) == ["+6", "+10", "−4", "−2"]
  expect tab.texts(css(".odds strong")) == ["10%", "20%"]

  tab.reload()
  expect tab.attribute("Hearty for Pip", "aria-pressed") == "true"
  expect tab.attribute("Light for Nori", "aria-pressed") == "true"
}

test "by day, the odds follow the real line and the cleaner's hunger" {
  tab = open_paused_day()
  expect tab.is_disabled("Feast for Pip")
  tab.click("Resume")
  wait(6500ms)
  expect tab.texts(css("#nori .gauge b")) == ["0", "0", "50"]
  expect tab.texts(css("#nori dt")).last() == "4 watching"
  expect tab.texts(css("#nori .odds strong")) == ["16%"]
  expect tab.texts(css(".youngster h2 small")) == ["2 parasites eaten", "4 parasites eaten"]
}

test "on any day, each card has the odds of its cleaner's next bite, and its own count" {
  (day, beat) = each((1, 5), (3, 5), (5, 22), (6, 5), (8, 23), (10, 24))
  season = Plan { seed: 3, lessons: :coached, meals: [:skipped; 2] }.at_beat(beat, day: day)
  tab = open_with(season)
  watchers = season.station.crowd.places.count(place => place is :waiting(_, _))
  for who in Wrasse.all {
    Cleaner { hunger, training, .. } = season.station.cleaners[Int(who)]
    odds = 6 + hunger / 4 - training.patience / 5 - watchers * (20 + training.poise) / 30
    eaten = season.station.parasites.eaten[Int(who)]
    expect tab.texts(css("#{who.name} .odds strong")) == ["{max(odds, 1)}%"]
    expect tab.texts(css("#{who.name} dt")).last() == "{watchers} watching"
    expect tab.texts(css("#{who.name} h2 small"))[0].starts_with("{eaten} parasite")
  }
}

test "every fish in a long line counts toward the odds" {
  // Both are full after breakfast, and nap, so the first wave has to wait.
  var season = Save(Season(7)).edited("station.cleaners", [Cleaner { hunger: 20 }; 2]).season()
  season.open()
  tab = open_with(at_beat(season, 5))
  expect tab.texts(css("#pip dt")).last() == "6 watching"
  expect tab.texts(css("#pip dd")) == ["+6", "+2", "0", "−4"]
  expect tab.texts(css(".odds strong")) == ["4%", "3%"]
}

test "the odds stop at 1%, and a cleaner that has patience but no poise is advised poise" {
  tab = open_with(Season(7))
  tab.click(crab_switch)
  for _ in 0..3 {
    tab.click("Teach Pip patience")
    wait(1s)
  }

  expect tab.texts(css("#pip .odds p")) == ["11% chance of a nibble with each bite"]
  tab.click("Feast for Pip")
  expect tab.texts(css("#pip .odds p")) == ["1% chance of a nibble, as low as it goes"]
  expect tab.texts(css("#pip dt")) == ["Craving", "Hunger", "Patience", "2 watching"]
  expect tab.texts(css("#pip dd")) == ["+6", "+5", "−9", "−1"]

  for step in ["Light for Pip", "Open for business", "Skip to dusk"] { tab.click(step) }
  expect tab.texts(css(".tip")) == [
    "The hermit crab says: Pip has a taste for slime, and nibbled 1 customer."
      + " Teach some poise, or serve a bigger breakfast.",
  ]
}
