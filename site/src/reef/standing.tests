import ../rules/opinion { Ending }

fn visits_to(cleaner: Wrasse, count: Size, ending: Ending) -> List<Visit> {
  List.filled(count, Visit {
    day: 1,
    beat: 1,
    cleaner,
    customer: :bruno,
    eaten: 0,
    ending,
    witnesses: [],
  })
}

test "a regular's standing follows its opinions of both cleaners" {
  expect standing_of(visits_to(:pip, 1, :spotless), :dotty) == :stranger
  expect standing_of(visits_to(:pip, 3, :spotless), :bruno) == :undecided
  expect standing_of(visits_to(:pip, 4, :spotless), :bruno) == :friendly
  expect standing_of(visits_to(:pip, 4, :spotless) + visits_to(:nori, 4, :spotless), :bruno)
    == :devoted
  expect standing_of(visits_to(:pip, 2, :nibbled), :bruno) == :avoids_pip
  expect standing_of(visits_to(:nori, 2, :nibbled), :bruno) == :avoids_nori
  expect standing_of(visits_to(:pip, 2, :nibbled) + visits_to(:nori, 2, :nibbled), :bruno) == :lost
}
