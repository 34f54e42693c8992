// One youngster: what it has learned, and how meals and work change its hunger.
import json { Json }
import ./cast { Wrasse }
import ./temptation { Level, Training, level }

pub table Meal | title: Str | fills: Int {
  skipped      | "None"     | 0
  light        | "Light"    | 20
  hearty       | "Hearty"   | 40
  feast        | "Feast"    | 60
}

pub Meal is Json

pub table Skill | title: Str {
  patience      | "Patience"
  poise         | "Poise"
}

// How a feeding plate ended. A cleaner learns `merit` points for each of its wits.
pub table Outcome | merit: Int {
  caught          | 4
  resisted        | 3
  coached         | 3
  too_soon        | 0
  got_away        | -1
}

pub table Mouthful | fills: Int {
  parasite         | 4
  slime            | 12
  snack            | 20
}

// A cleaner that's less hungry than this naps, and takes no customer or snack.
const working_hunger = 12

const overnight_hunger = 50

pub data Cleaner { hunger: Level = 80, training: Training = Training {}, meal: Meal = :light }

pub Cleaner is Json

pub fn Cleaner.skill(self, skill: Skill) -> Level {
  match skill {
    :patience => @training.patience
    :poise => @training.poise
  }
}

pub fn Cleaner.learn(edit self, who: Wrasse, skill: Skill, outcome: Outcome) {
  // Only a cheat that goes unpunished sets a youngster back.
  claim outcome == :got_away or @skill(skill) >= old @skill(skill)

  learned = level(@skill(skill) + outcome.merit * who.wits)
  match skill {
    :patience => @training.patience = learned
    :poise => @training.poise = learned
  }
}

pub fn Cleaner.hunger_after_breakfast(self) -> Level { level(@hunger - @meal.fills) }

pub fn Cleaner.has_appetite(self) -> Bool { @hunger >= working_hunger }

pub fn Cleaner.is_full(self) -> Bool { @hunger == 0 }

pub fn Cleaner.swallow(edit self, mouthful: Mouthful) { @hunger = level(@hunger - mouthful.fills) }

pub fn Cleaner.grow_hungry(edit self, who: Wrasse) { @hunger = level(@hunger + who.appetite) }

pub fn Cleaner.sleep(edit self, who: Wrasse) {
  @hunger = level(@hunger + overnight_hunger)
  @training.patience = remembered(@training.patience, who)
  @training.poise = remembered(@training.poise, who)
}

fn remembered(learned: Level, who: Wrasse) -> Level { learned - learned * who.forgets / 100 }
