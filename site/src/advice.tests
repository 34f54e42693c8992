import ./rules/opinion { Visit }

fn add_visit(edit station: Station, day: Int, cleaner: Wrasse, ending: Ending) {
  station.visits.push(Visit {
    day,
    beat: 1,
    cleaner,
    customer: :bruno,
    eaten: 0,
    ending,
    witnesses: [],
  })
}

test "the tip is about today's worst problem" {
  var station = Station { day: 2 }
  add_visit(edit station, 1, :pip, :nibbled)
  expect tip(station).starts_with("Not a scale")
  station.crowd.put(:bruno, :elsewhere)
  expect tip(station).starts_with("Those who've lost faith")
  for fish in [Fish.tango, Fish.dash, Fish.luna] { station.crowd.put(fish, :gone(:impatient, 9)) }
  expect tip(station).starts_with("Tango, Dash and Luna couldn't wait.")
  add_visit(edit station, 2, :pip, :unfinished)
  expect tip(station).starts_with("Tango, Dash and Luna couldn't wait.")
  for _ in 0..2 { add_visit(edit station, 2, :pip, :unfinished) }
  expect tip(station).starts_with("Pip got too full")
  for who in [Wrasse.pip, Wrasse.nori, Wrasse.nori] { add_visit(edit station, 2, who, :nibbled) }
  expect tip(station).starts_with("Nori has a taste for slime. Teach some patience")
  station.cleaners[1].training.patience = 80
  expect tip(station).contains("poise")
}
