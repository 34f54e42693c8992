// An untrained pupil's odds are 26 alone, and 25 in front of the model fish.
fn plate_after(rolls: [Roll], skill: Skill = :patience) -> Plate {
  var plate = Plate()
  plate.lower()
  for roll in rolls { plate.advance(Cleaner {}, skill, roll) }
  plate
}

fn pulled(take plate: Plate) -> Stage {
  plate.pull()
  plate.stage
}

test "a pull counts only while the youngster is at the prawn" {
  expect pulled(Plate()) == :ready
  expect pulled(plate_after([99, 99])) == :over(:too_soon)
  expect pulled(plate_after([99, 0])) == :over(:caught)
  expect pulled(plate_after([99, 0, 99])) == :over(:got_away)
}

test "a youngster that finishes the flakes has resisted" {
  expect plate_after([99; 8]).stage == :eating
  expect plate_after([99; 9]) == Plate { flakes_eaten: 8, stage: :over(:resisted) }
}

test "the model fish count as an audience" {
  expect plate_after([25]).stage == :cheating
  expect plate_after([25], skill: :poise).stage == :eating
}
