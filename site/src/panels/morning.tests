import test_tabs { css }
import ../advice
import ../helpers/page { no_way_back, open_with }
import ../helpers/saves { morning_after }
import ../helpers/visits { visit }
import ../rules/cast { Fish, Wrasse }
import ../rules/season { Season, last_day }

with test_tabs

test "the forecast counts those who are coming, and names those who aren't" {
  nibbles = [visit(:pip, :tango, :nibbled), visit(:nori, :tango, :nibbled)]
  var season = morning_after(nibbles[..] + nibbles)
  season.open()
  season.skip_to_dusk()
  season.sleep()

  coming = [Fish.bruno, :dotty, :marmalade, :duchess, :bristle, :paloma, :dash]
  load = coming.sum(fish => Int(season.station.parasites.on(fish)))
  expect open_with(season).texts(css(".forecast")) == [
    "Expect 7 customers today, with {load} parasites in all. New on the reef: Bristle and Dash."
      + " Gone to the shrimp: Tango.",
  ]
}

// With no lessons or breakfasts, about one season in five is lost.
test "the crab and the forecast give up hope just before each day that has no visit" {
  set_time_limit(2m)
  var empty_days = 0
  for seed in 0..60 {
    var season = Season(u32(seed))
    for who in Wrasse.all { season.choose_meal(who, :skipped) }
    season.open()
    season.skip_to_dusk()
    while season.station.day < last_day {
      (tip, visits) = (advice.tip(season.station), season.station.visits.size)
      season.sleep()
      expected = forecast(season.station)
      season.open()
      season.skip_to_dusk()
      had_no_visit = season.station.visits.size == visits
      expect tip.ends_with(no_way_back) == had_no_visit
        and (expected == no_way_back) == had_no_visit
      if had_no_visit { empty_days += 1 }
    }
  }

  expect empty_days >= 10
}
