import ../helpers/saves { Save }
import ../helpers/visits { visit }
import ./cast { Wrasse }
import ./season { Season }

test "a fish that has given up goes to the shrimp, and looks in every other day" {
  nibbles = Wrasse.all.flat_map(who => List.filled(5, visit(who, :tango, :nibbled, day: 1)))
  var season = Save(Season(1)).edited("station.visits", nibbles).season()
  season.open()
  season.skip_to_dusk()
  expect season.station.crowd.place(:tango) is :gone(:distrustful, _)
  season.sleep()
  expect season.station.crowd.place(:tango) == :elsewhere
  carried = season.station.parasites.on(:tango)
  season.open()
  season.skip_to_dusk()
  expect season.station.parasites.on(:tango) == carried - carried / 2
  season.sleep()
  expect season.station.crowd.place(:tango) is :due(_)
}
