// All of a season's luck. Each roll comes from the seed, the day and the moment, so a reload can't
// change it. Nothing here is given the season, so a roll can't depend on who the customers are.
import random
import ./temptation { Roll }

// Dawn is moment 0, each beat has its own number, and each plate has a hundred from 100 on.
const moments_in_a_day = 1000
const moments_for_a_plate = 100

fn dice_at(seed: u32, day: Int, moment: Int) -> random.Rng {
  random.stream(seed, day * moments_in_a_day + moment)
}

pub fn dice_at_dawn(seed: u32, day: Int) -> random.Rng { dice_at(seed, day, 0) }

// A roll for each cleaner.
pub fn rolls_at(seed: u32, day: Int, beat: Int) -> [Roll; 2] {
  var dice = dice_at(seed, day, beat)
  [dice.below(100), dice.below(100)]
}

pub fn roll_at_plate(seed: u32, day: Int, plates_left: Int, flakes_eaten: Int) -> Roll {
  var dice = dice_at(seed, day, moments_for_a_plate * plates_left + flakes_eaten)
  dice.below(100)
}
