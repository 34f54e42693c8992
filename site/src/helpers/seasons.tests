// Seasons that have been played to some point.
import ../rules/cast { Wrasse }
import ../rules/cleaner { Meal, Outcome, Skill }
import ../rules/season { Season, last_day, plates_a_day }

// How each morning's plates are spent.
pub type Lessons =
  | skipped
  | coached                 // The crab teaches Pip patience, Nori patience and Pip poise.
  | coached_by_turns        // The same, but the poise goes to Nori on odd days.
  | weakest_first(Outcome)  // Each plate goes to the weakest skill, and ends this way.

// What a player does each day. Whatever isn't given is as a new season has it.
pub data Plan {
  seed: u32,
  lessons: Lessons = :skipped,
  meals: [Meal; 2] = [Meal.light; 2],  // Pip's, and then Nori's.
  meals_from_day_5: [Meal; 2]? = none,
  waves: Bool = false,  // Before each beat, the first traveler in line is waved to the front.
  second_turns: Bool = false,
}

// On day 1, Pip nibbles Duchess at beat 5, Nori finishes Tango at 6, and Paloma leaves at 9.
pub const seed_7_untaught = Plan { seed: 7 }

pub const seed_7_hearty = Plan { seed: 7, lessons: :coached_by_turns, meals: [Meal.hearty; 2] }

// This is before that day's lessons and breakfasts.
pub fn Plan.at_morning(self, day: Int = 1) -> Season {
  if day == 1 { return Season(@seed) }
  var season = @at_dusk(day: day - 1)
  season.sleep()
  season
}

pub fn Plan.at_opening(self, day: Int = 1) -> Season {
  var season = @at_morning(day: day)
  give_lessons(edit season, @lessons)
  meals = if day >= 5 { @meals_from_day_5 else @meals } else { @meals }
  for who in Wrasse.all { season.choose_meal(who, meals[Int(who)]) }
  season.open()
  season.set_second_turns(@second_turns)
  season
}

pub fn Plan.at_beat(self, beat: Int, day: Int = 1) -> Season {
  var season = @at_opening(day: day)
  while season.phase == :open and season.station.beat < beat {
    if @waves { wave_first_traveler(edit season) }
    season.tick()
  }

  season
}

pub fn Plan.at_dusk(self, day: Int = 1) -> Season { @at_beat(Int.max_value(), day: day) }

pub fn Plan.at_end(self) -> Season {
  var season = @at_dusk(day: last_day)
  season.sleep()
  season
}

// These two play on from a season that's open, and make no other move.
pub fn at_beat(take season: Season, beat: Int) -> Season {
  while season.phase == :open and season.station.beat < beat { season.tick() }
  season
}

pub fn at_dusk(take season: Season) -> Season { at_beat(season, Int.max_value()) }

// Beat 5, at which three snacks have left Pip too full to finish Duchess. Second turns are on.
pub fn duchess_unfinished() -> Season {
  var season = Plan { seed: 7, second_turns: true }.at_beat(4)
  for _ in 0..3 { season.give_snack(:pip) }
  at_beat(season, 5)
}

fn give_lessons(edit season: Season, lessons: Lessons) {
  match lessons {
    :skipped => {}
    :coached | :coached_by_turns => {
      for who in Wrasse.all { season.teach(who, :patience, :coached) }
      is_noris_turn = lessons == :coached_by_turns and season.station.day % 2 == 1
      season.teach(if is_noris_turn { :nori } else { :pip }, :poise, :coached)
    }
    :weakest_first(outcome) => for _ in 0..plates_a_day { teach_weakest(edit season, outcome) }
  }
}

fn teach_weakest(edit season: Season, outcome: Outcome) {
  lessons = Wrasse.all.flat_map(who => Skill.all.map(skill => (who, skill)))
  (who, skill) = lessons.min_by(
    ((who, skill)) => season.station.cleaner(who).skill(skill) + 40 * Int(skill)
  ) else return
  season.teach(who, skill, outcome)
}

fn wave_first_traveler(edit season: Season) {
  line = season.station.crowd.line()
  if line.first_where(fish => fish.kind == :traveler) is some(fish) { season.wave_forward(fish) }
}
