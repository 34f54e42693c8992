import ../helpers/visits { visit }

test "a visit counts most with its customer, less with the line, and not with anyone else" {
  visits = [
    visit(:pip, :bruno, :spotless, witnesses: [:dotty]),
    visit(:nori, :dotty, :nibbled, witnesses: [:tango]),
  ]
  expect opinion(visits, :bruno, :pip) == 20 and opinion(visits, :bruno, :nori) == 0
  expect opinion(visits, :dotty, :pip) == 5 and opinion(visits, :dotty, :nori) == -20
  expect opinion(visits, :tango, :pip) == 0 and opinion(visits, :tango, :nori) == -6
  expect opinion(visits, :luna, :pip) == 0 and opinion(visits, :luna, :nori) == 0
}

test "one nibble loses a traveler, but not a local" {
  visits = [visit(:pip, :bruno, :nibbled), visit(:pip, :tango, :nibbled)]
  expect trusts(visits, :bruno, :pip) and not trusts(visits, :tango, :pip)
  expect trusts_either(visits, :tango)
  expect not trusts_either(visits + [visit(:nori, :tango, :nibbled)], :tango)
}

test "reputation averages over the whole reef, and a critic counts as nothing" {
  var visits = List.filled(6, visit(:pip, :bruno, :spotless, witnesses: [:dotty]))
  visits.push(visit(:nori, :luna, :nibbled))

  // Bruno's 120 for Pip is capped at 100, so his regard is 50. Dotty's is 15.
  expect regard(visits, :bruno) == 50 and regard(visits, :dotty) == 15
  expect reputation(visits) == 5
  expect reputation([]) == 0
}
