import ../helpers/visits { visit }

test "an entry counts only its own day, and health follows parasites and sores" {
  var station = Station { day: 2 }
  station.visits = [
    visit(:pip, :bruno, :nibbled, day: 1, eaten: 9),
    visit(:pip, :bruno, :spotless, day: 2, eaten: 4),
    visit(:pip, :dotty, :nibbled, day: 2, eaten: 1),
    visit(:pip, :duchess, :unfinished, day: 2, eaten: 2),
  ]
  for fish in [Fish.bruno, Fish.dotty, Fish.duchess] { station.crowd.put(fish, :gone(:served, 9)) }
  station.crowd.put(:tango, :gone(:impatient, 9))
  station.crowd.put(:paloma, :elsewhere)
  station.parasites.infest(:dotty, 5)
  station.parasites.infest(:duchess, 1)
  station.parasites.infest(:tango, 2)
  station.parasites.infest(:paloma, 6)

  entry = write_entry(station, [50; cast_size])
  expect (entry.spotless, entry.unfinished, entry.nibbled, entry.went_elsewhere, entry.eaten)
    == (1, 1, 1, 2, 7)
  expect entry.health == [56, 44, 50, 54, 50, 50, 46, 52, 50, 50, 50, 50]
}

test "the reef's health leaves out those who haven't arrived" {
  var entry = write_entry(Station {}, [20; cast_size])
  entry.health[Int(Fish.bruno)] = 80
  entry.health[Int(Fish.luna)] = 100
  expect entry.reef_health() == 30
}
