// Whether a cleaner cheats. Nothing in this file knows who the cleaner or the customer is, so the
// answer can only come from hunger, training, the audience and a roll of the dice.
import json { Json }

pub type Level = Int where 0 <= it <= 100

// A cleaner cheats if the roll is below its odds, which makes those a percentage.
pub type Roll = Int where 0 <= it < 100

// Patience always holds a cleaner back, and poise makes each watcher count for more.
pub data Training { patience: Level = 0, poise: Level = 0 }

pub Training is Json

// Slime is delicious even to a cleaner that's full.
pub const craving = 6

pub fn level(amount: Int) -> Level { amount.clamp(0, 100) }

pub fn hunger_pull(hunger: Level) -> Int { hunger / 4 }

pub fn Training.patience_pull(self) -> Int { @patience / 5 }

pub fn Training.audience_pull(self, watchers: Size) -> Int { watchers * (20 + @poise) / 30 }

// The chance, in percent, that the next mouthful is slime and not a parasite.
pub fn odds(hunger: Level, training: Training, watchers: Size) -> Int {
  // No cleaner is ever a saint, or a lost cause.
  claim 1 <= result <= 31

  urge = craving + hunger_pull(hunger)
  max(urge - training.patience_pull() - training.audience_pull(watchers), 1)
}

pub fn cheats(hunger: Level, training: Training, watchers: Size, roll: Roll) -> Bool {
  // Any cleaner can be tempted, and none is by more than 31 of the hundred rolls.
  claim if roll == 0 { result }
  claim if roll >= 31 { not result }

  roll < odds(hunger, training, watchers)
}

// Feeding a cleaner, teaching it or watching it never makes it more likely to cheat.
pub proof fn care_never_backfires(
  hunger: Level,
  training: Training,
  watchers: Size,
  less_hunger: Level,
  more_training: Training,
  more_watchers: Size,
) {
  require less_hunger <= hunger and more_watchers >= watchers
  require more_training.patience >= training.patience and more_training.poise >= training.poise
  claim odds(less_hunger, more_training, more_watchers) <= odds(hunger, training, watchers)

  // Nor does it turn an honest bite into a nibble.
  claim every roll: Roll {
    if cheats(less_hunger, more_training, more_watchers, roll) {
      cheats(hunger, training, watchers, roll)
    }
  }
}
