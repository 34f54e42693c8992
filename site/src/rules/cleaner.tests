test "a plate teaches one skill, by how it ended and who the pupil is" {
  var pupil = Cleaner {}
  pupil.learn(:pip, :patience, :caught)
  expect pupil.training == Training { patience: 20, poise: 0 }
  pupil.learn(:nori, :poise, :resisted)
  expect pupil.training == Training { patience: 20, poise: 12 }
  pupil.learn(:pip, :patience, :too_soon)
  pupil.learn(:pip, :poise, :got_away)
  expect pupil.training == Training { patience: 20, poise: 7 }
}

test "Pip forgets more in a night than Nori does, and both wake up hungrier" {
  tired = Cleaner { hunger: 20, training: Training { patience: 100, poise: 50 } }
  var pip = copy tired, nori = copy tired
  pip.sleep(:pip)
  nori.sleep(:nori)
  expect pip == Cleaner { hunger: 70, training: Training { patience: 86, poise: 43 } }
  expect nori == Cleaner { hunger: 70, training: Training { patience: 94, poise: 47 } }
}

test "breakfast takes the edge off hunger, and can't take more than all of it" {
  expect Cleaner { hunger: 80, meal: :hearty }.hunger_after_breakfast() == 40
  expect Cleaner { hunger: 50, meal: :feast }.hunger_after_breakfast() == 0
}
