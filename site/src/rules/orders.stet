// The player's standing orders, which say whom a cleaner may call, and the hermit crab's notes on
// what they cost.
import json { Json }
import ./cast { Fish, Wrasse, cast_size }

pub data Orders {
  sent: [Wrasse?; cast_size] = [none; cast_size],
  breaks: [Bool; 2] = [false; 2],
  // For each fish, the cleaners that only an order kept idle at its latest beat in line. Only the
  // crab's tip reads these. They're here since this is where a save has them.
  idle_notes: [[Bool; 2]; cast_size] = [[false; 2]; cast_size],
}

// The field keeps its first name in a save.
pub Orders is Json { idle_notes as "idlers" }

pub fn Orders.sent_to(self, fish: Fish) -> Wrasse? { @sent[Int(fish)] }

pub fn Orders.is_on_break(self, who: Wrasse) -> Bool { @breaks[Int(who)] }

pub fn Orders.kept_idle(self, who: Wrasse, fish: Fish) -> Bool { @idle_notes[Int(fish)][Int(who)] }

pub fn Orders.allow_call(self, who: Wrasse, fish: Fish) -> Bool {
  not @is_on_break(who) and (@sent_to(fish) is none or @sent_to(fish) == who)
}
