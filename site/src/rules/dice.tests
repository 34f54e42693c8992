import ./season { Season, last_day, plates_a_day }

test "the dice are fair, and each cleaner, beat, day and seed has its own roll" {
  var counts = [[0; 100]; 2], repeats = [0; 4]
  for seed in 0..100 {
    for day in 1..=last_day {
      for beat in 1..=50 {
        rolls = rolls_at(u32(seed), day, beat)
        for who in 0..2 { counts[who][rolls[who]] += 1 }
        for i, other in [
          rolls[1],
          rolls_at(u32(seed), day, beat + 1)[0],
          rolls_at(u32(seed), day + 1, beat)[0],
          rolls_at(u32(seed + 1), day, beat)[0],
        ] {
          if other == rolls[0] { repeats[i] += 1 }
        }
      }
    }
  }

  // Each of these is one chance in 100, over 50,000 beats.
  expect counts.all(tally => tally.all(count => 400 < count < 600))
  expect repeats.all(count => 400 < count < 600)
}

test "each flake of each plate has its own roll" {
  var season = Season(1), rolls = List<Roll>()
  for _ in 0..plates_a_day {
    for flake in 0..8 { rolls.push(season.lesson_roll(flake)) }
    season.teach(:pip, :patience, :caught)
  }

  // Of 24 rolls, about three repeat an earlier one by chance.
  expect Set.of(rolls).size >= 18
}
