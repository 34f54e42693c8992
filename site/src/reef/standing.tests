import ../helpers/visits { visit }

test "a regular's standing follows its opinions of both cleaners" {
  (pip_cleans, nori_cleans) = (visit(:pip, :bruno, :spotless), visit(:nori, :bruno, :spotless))
  (pip_nibbles, nori_nibbles) = (visit(:pip, :bruno, :nibbled), visit(:nori, :bruno, :nibbled))
  expect standing_of([pip_cleans], :dotty) == :stranger
  expect standing_of([pip_cleans; 3], :bruno) == :undecided
  expect standing_of([pip_cleans; 4], :bruno) == :friendly
  expect standing_of(List.filled(4, pip_cleans) + [nori_cleans; 4], :bruno) == :devoted
  expect standing_of([pip_nibbles; 2], :bruno) == :avoids_pip
  expect standing_of([nori_nibbles; 2], :bruno) == :avoids_nori
  expect standing_of(List.filled(2, pip_nibbles) + [nori_nibbles; 2], :bruno) == :prefers_shrimp
}

test "a friend's regard is at least 40, and a devoted fish's at least 75" {
  // These make opinions that add up to 78, 80, 148 and 150.
  (unfinished, pip_spotless, nori_spotless, expected) = each(
    (3, 0, 3, Standing.undecided),
    (0, 0, 4, Standing.friendly),
    (8, 0, 5, Standing.friendly),
    (5, 1, 5, Standing.devoted),
  )
  visits = List.filled(unfinished, visit(:pip, :bruno, :unfinished))
    + List.filled(pip_spotless, visit(:pip, :bruno, :spotless))
    + List.filled(nori_spotless, visit(:nori, :bruno, :spotless))
  expect standing_of(visits, :bruno) == expected
}
