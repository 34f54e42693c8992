// What a beat has to do for the fish in the chairs, said of the station before it and after it.
// Season.tick claims each rule here. None of this is built, and it mustn't call the station's
// steps.
import ./cast { Fish, Wrasse }
import ./cleaner { Mouthful }
import ./opinion { Ending, Visit }
import ./station { Station }
import ./temptation { Roll, cheats }

// The customer has no part in this.
pub spec fn is_tempted(before: Station, who: Wrasse, roll: Roll) -> Bool {
  watchers = Fish.all.count(fish => before.crowd.place(fish) is :waiting(_, _))
  cheats(before.cleaner(who).hunger, before.cleaner(who).training, watchers, roll)
}

// How a bite ends a visit, if it does.
spec fn ending_after(before: Station, who: Wrasse, customer: Fish, roll: Roll) -> Ending? {
  if is_tempted(before, who, roll) { return :nibbled }
  if before.parasites.on(customer) <= 1 { return :spotless }
  if before.cleaner(who).hunger <= Mouthful.parasite.fills { :unfinished } else { none }
}

spec fn lost(before: Station, after: Station, fish: Fish) -> Int {
  before.parasites.on(fish) - after.parasites.on(fish)
}

// A bite is a nibble just when the cleaner is tempted. Otherwise it takes a parasite, if there is
// one.
pub spec fn bit_by_the_rule(before: Station, after: Station, who: Wrasse, roll: Roll) -> Bool {
  every fish: Fish {
    if before.crowd.place(fish) is :being_cleaned(cleaner, eaten) and cleaner == who {
      taken = if is_tempted(before, who, roll) { 0 } else { min(before.parasites.on(fish), 1) }
      lost(before, after, fish) == taken
        and if ending_after(before, who, fish, roll) is none {
          after.crowd.place(fish) is :being_cleaned(still, total)
            and still == who
            and total == eaten + 1
        } else {
          after.crowd.place(fish) == :finished(who, after.beat)
        }
    }
  }
}

// A cleaner's count goes up by just what its own customer loses.
pub spec fn is_credited(before: Station, after: Station, who: Wrasse) -> Bool {
  gained = after.parasites.eaten_by(who) - before.parasites.eaten_by(who)
  (gained == 0 or any fish: Fish { is_cleaning(before, who, fish) }) and every fish: Fish {
    if is_cleaning(before, who, fish) { gained == lost(before, after, fish) }
  }
}

spec fn is_cleaning(station: Station, who: Wrasse, fish: Fish) -> Bool {
  station.crowd.place(fish) is :being_cleaned(cleaner, _) and cleaner == who
}
