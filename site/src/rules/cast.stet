// Everyone who lives on the reef, or passes through it.
import json { Json }

// The two youngsters. Their natures set how they learn and how fast they get hungry, and have no
// other say in whether they cheat. `forgets` is the percentage of training that's lost in a night.
pub table Wrasse | title: Str | appetite: Int | wits: Int | forgets: Int | nature: Str {
  pip            | "Pip"      | 2             | 5         | 14           | "Learns fast, forgets fast, always peckish."
  nori           | "Nori"     | 1             | 4         | 6            | "Learns slowly, remembers, fills up soon."
}

pub Wrasse is Json

pub table Kind | title: Str {
  local        | "Local"
  traveler     | "Traveler"
}

// The customers. `itch` is the fewest parasites that one catches in a night.
pub table Fish | title: Str  | species: Str        | kind: Kind | first_day: Int | itch: Int {
  bruno        | "Bruno"     | "coral grouper"     | :local     | 1              | 4
  dotty        | "Dotty"     | "yellow boxfish"    | :local     | 1              | 2
  marmalade    | "Marmalade" | "clownfish"         | :local     | 1              | 2
  duchess      | "Duchess"   | "emperor angelfish" | :local     | 1              | 3
  bristle      | "Bristle"   | "porcupinefish"     | :local     | 2              | 3
  morris       | "Morris"    | "moray eel"         | :local     | 3              | 4
  paloma       | "Paloma"    | "parrotfish"        | :traveler  | 1              | 3
  tango        | "Tango"     | "blue tang"         | :traveler  | 1              | 2
  dash         | "Dash"      | "trevally"          | :traveler  | 2              | 3
  stiletto     | "Stiletto"  | "barracuda"         | :traveler  | 4              | 4
  captain      | "Captain"   | "reef shark"        | :traveler  | 5              | 5
  luna         | "Luna"      | "ocean sunfish"     | :traveler  | 6              | 6
}

pub Fish is Json

pub const cast_size = 12

expect Fish.all.size == cast_size

// Dawn rolls for these, and a save has to leave room for them.
pub const most_beyond_itch = 2

pub fn Fish.most_in_a_night(self) -> Int { @itch + most_beyond_itch }

// Code goes through Fish.all, and many claims are about every Fish. The prover needs this to see
// that the list leaves none out.
pub proof fn fish_are_listed_in_order() {
  claim every fish: Fish { Fish.all[Int(fish)] == fish }
}
