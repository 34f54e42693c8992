import ../helpers/visits { visit }

const honest: [Roll; 2] = [99, 99]

// Pip is cleaning Bruno, with Dotty watching and Luna on her way. Nori is too full to work.
fn busy_station() -> Station {
  var station = Station { cleaners: [Cleaner { hunger: 60 }, Cleaner { hunger: 0 }] }
  for fish in [Fish.bruno, Fish.dotty, Fish.luna] { station.parasites.infest(fish, 3) }
  station.crowd.put(:bruno, :being_cleaned(:pip, 0))
  station.crowd.put(:dotty, :waiting(0, 0))
  station.crowd.put(:luna, :due(3))
  station
}

test "an honest visit takes a beat for each parasite, and a latecomer doesn't see it" {
  var station = busy_station()
  for _ in 0..3 { station.tick(honest) }
  expect station.visits
    == [visit(:pip, :bruno, :spotless, day: 1, beat: 3, eaten: 3, witnesses: [:dotty])]
  expect station.parasites.on(:bruno) == 0 and station.parasites.on(:dotty) == 3
  expect station.cleaner(:pip).hunger == 60 - 3 * 4 + 3 * 2

  station.tick(honest)
  station.tick(honest)
  expect station.crowd.place(:bruno) == :gone(:served, 4)
  expect station.crowd.customer_of(:pip) == Fish.dotty and station.crowd.line() == [Fish.luna]
}

test "a nibble ends the visit, and removes no parasite" {
  var station = busy_station()
  station.tick([0, 99])
  expect station.visits.map(it => (it.ending, it.eaten)) == [(Ending.nibbled, 0)]
  expect station.parasites.on(:bruno) == 3 and station.parasites.eaten_by(:pip) == 0
}

test "a longer line stops a cheat that a short one wouldn't" {
  var quiet = busy_station(), crowded = busy_station()
  crowded.crowd.put(:luna, :waiting(0, 1))
  quiet.tick([20, 99])
  crowded.tick([20, 99])
  expect quiet.visits.size == 1 and crowded.visits.is_empty()
}

test "a cleaner that fills up leaves the job unfinished" {
  var station = busy_station()
  station.cleaners[0].hunger = 4
  station.tick(honest)
  expect station.visits.map(it => (it.ending, it.eaten)) == [(Ending.unfinished, 1)]
}

test "a fish lets others go ahead of it to a cleaner that it distrusts" {
  var station = busy_station()
  station.visits = List.filled(2, visit(:pip, :dotty, :nibbled, day: 1, beat: 0))
  for _ in 0..5 { station.tick(honest) }
  expect station.crowd.customer_of(:pip) == Fish.luna and station.crowd.line() == [Fish.dotty]
}

test "when both are free, Pip picks first on an even beat and Nori on an odd one" {
  (beat, first) = each((1, Wrasse.pip), (2, Wrasse.nori))
  var station = Station { beat }
  station.parasites.infest(:dotty, 3)
  station.crowd.put(:dotty, :waiting(0, 0))
  station.tick(honest)
  expect station.crowd.place(:dotty) == :being_cleaned(first, 0)
}
