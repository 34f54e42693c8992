import test_tabs { css }
import ../helpers { open_with, season_with, visit }
import ../rules/cast { Fish }

with test_tabs

test "the forecast counts those who are coming, and names those who aren't" {
  nibbles = [visit(:pip, :tango, :nibbled), visit(:nori, :tango, :nibbled)]
  var season = season_with(nibbles[..] + nibbles)
  season.open()
  season.skip_to_dusk()
  season.sleep()

  coming = [Fish.bruno, :dotty, :marmalade, :duchess, :bristle, :paloma, :dash]
  load = coming.sum(fish => Int(season.station.parasites.on(fish)))
  expect open_with(season).texts(css(".forecast")) == [
    "Expect 7 customers today, with {load} parasites in all. New on the reef: Bristle and Dash."
      + " Gone to the shrimp: Tango.",
  ]
}
