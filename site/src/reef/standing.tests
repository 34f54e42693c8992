import ../rules/opinion { Ending }

fn visits_to(cleaner: Wrasse, count: Size, ending: Ending) -> List<Visit> {
  List.filled(count, Visit {
    day: 1,
    beat: 1,
    cleaner,
    customer: :bruno,
    eaten: 0,
    ending,
    witnesses: [],
  })
}

test "a regular's standing follows its opinions of both cleaners" {
  expect standing_of(visits_to(:pip, 1, :spotless), :dotty) == :stranger
  expect standing_of(visits_to(:pip, 3, :spotless), :bruno) == :undecided
  expect standing_of(visits_to(:pip, 4, :spotless), :bruno) == :friendly
  expect standing_of(visits_to(:pip, 4, :spotless) + visits_to(:nori, 4, :spotless), :bruno)
    == :devoted
  expect standing_of(visits_to(:pip, 2, :nibbled), :bruno) == :avoids_pip
  expect standing_of(visits_to(:nori, 2, :nibbled), :bruno) == :avoids_nori
  expect standing_of(visits_to(:pip, 2, :nibbled) + visits_to(:nori, 2, :nibbled), :bruno)
    == :prefers_shrimp
}

test "a friend's regard is at least 40, and a devoted fish's at least 75" {
  // These make opinions that add up to 78, 80, 148 and 150.
  (unfinished, pip_spotless, nori_spotless, expected) = each(
    (3, 0, 3, Standing.undecided),
    (0, 0, 4, Standing.friendly),
    (8, 0, 5, Standing.friendly),
    (5, 1, 5, Standing.devoted),
  )
  visits = visits_to(:pip, unfinished, :unfinished)
    + visits_to(:pip, pip_spotless, :spotless)
    + visits_to(:nori, nori_spotless, :spotless)
  expect standing_of(visits, :bruno) == expected
}
