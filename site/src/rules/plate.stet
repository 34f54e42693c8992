// A lesson with a feeding plate. Its flakes stand for parasites, and its prawn for slime.
import ./cleaner { Cleaner, Outcome, Skill }
import ./temptation { Roll, cheats }

pub const flake_count = 8

pub type Stage = ready | eating | cheating | over(Outcome)

pub type Plate { pub readonly flakes_eaten: Int = 0, pub readonly stage: Stage = :ready }
  claim 0 <= @flakes_eaten <= flake_count

pub fn Plate.new() -> Plate { Plate {} }

// A poise lesson is given in front of model fish, which the youngster takes for an audience.
pub table watchers_for(skill: Skill) -> Size {
  :patience => 0
  :poise    => 2
}

pub fn Plate.lower(edit self) {
  if @stage == :ready { @stage = :eating }
}

// The youngster makes its next move, by the same rule that it follows with a customer.
pub fn Plate.advance(edit self, pupil: Cleaner, skill: Skill, roll: Roll) {
  claim if old @stage == :eating and old @flakes_eaten < flake_count {
    audience = if skill == :poise { 2 } else { 0 }
    if cheats(pupil.hunger, pupil.training, audience, roll) {
      @stage == :cheating and @flakes_eaten == old @flakes_eaten
    } else {
      @stage == :eating and @flakes_eaten == old @flakes_eaten + 1
    }
  }

  match @stage {
    :eating if @flakes_eaten == flake_count => @stage = :over(:resisted)
    :eating if cheats(pupil.hunger, pupil.training, watchers_for(skill), roll) => @stage = :cheating
    :eating => @flakes_eaten += 1
    :cheating => @stage = :over(:got_away)
    :ready | :over(_) => {}
  }
}

pub fn Plate.pull(edit self) {
  // A youngster is caught only by a pull that comes while it's cheating.
  claim (@stage == :over(:caught)) == (old @stage is :cheating | :over(:caught))

  match @stage {
    :eating => @stage = :over(:too_soon)
    :cheating => @stage = :over(:caught)
    :ready | :over(_) => {}
  }
}
