test "hunger, training and the audience each move the odds" {
  expect odds(80, Training {}, 0) == 26
  expect odds(40, Training {}, 0) == 16
  expect odds(80, Training { patience: 50 }, 0) == 16
  expect odds(80, Training {}, 3) == 24
  expect odds(80, Training { poise: 70 }, 3) == 17
}

test "poise is no help when nobody is watching" (hunger: Level, poise: Level) {
  expect odds(hunger, Training { poise }, 0) == odds(hunger, Training {}, 0)
}

test "the odds are the share of rolls on which a cleaner cheats" (hunger: Level, taught: Training) {
  var cheating_rolls = 0
  for roll in 0..100 {
    if cheats(hunger, taught, 2, roll) { cheating_rolls += 1 }
  }

  expect cheating_rolls == odds(hunger, taught, 2)
}
