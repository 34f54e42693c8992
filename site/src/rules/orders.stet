// The player's standing orders, which say whom a cleaner may call.
import json { Json }
import ./cast { Fish, Wrasse, cast_size }

pub data Orders {
  sent: [Wrasse?; cast_size] = [none; cast_size],
  breaks: [Bool; 2] = [false; 2],
  // For each fish, the cleaners that only an order kept idle at its latest beat in line.
  idlers: [[Bool; 2]; cast_size] = [[false; 2]; cast_size],
}

pub Orders is Json

pub fn Orders.sent_to(self, fish: Fish) -> Wrasse? { @sent[Int(fish)] }

pub fn Orders.is_on_break(self, who: Wrasse) -> Bool { @breaks[Int(who)] }

pub fn Orders.kept_idle(self, who: Wrasse, fish: Fish) -> Bool { @idlers[Int(fish)][Int(who)] }

pub fn Orders.allow_call(self, who: Wrasse, fish: Fish) -> Bool {
  not @is_on_break(who) and (@sent_to(fish) is none or @sent_to(fish) == who)
}
