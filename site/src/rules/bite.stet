// What a beat has to do for the fish in the chairs, said of the station before it and after it.
// Season.tick claims these rules. They check the station's steps, so they mustn't call those.
import ./cast { Fish, Wrasse }
import ./cleaner { Mouthful }
import ./opinion { Ending, Visit }
import ./station { Station }
import ./temptation { Roll, cheats }

pub spec fn follows_the_bite_rules(
  before: Station,
  after: Station,
  rolls: [Roll; 2],
  is_dusk: Bool,
) -> Bool {
  bit_by_the_rule(before, after, :pip, rolls[0])
    and bit_by_the_rule(before, after, :nori, rolls[1])
    and is_credited(before, after, :pip)
    and is_credited(before, after, :nori)
    and are_visits_recorded(before, after, rolls)
    and are_others_untouched(before, after, is_dusk)
}

// The customer has no part in this.
pub spec fn is_tempted(before: Station, who: Wrasse, roll: Roll) -> Bool {
  watchers = Fish.all.count(fish => before.crowd.place(fish) is :waiting(_, _))
  cheats(before.cleaner(who).hunger, before.cleaner(who).training, watchers, roll)
}

// How a bite ends a visit, if it does.
spec fn ending_after(before: Station, who: Wrasse, customer: Fish, roll: Roll) -> Ending? {
  if is_tempted(before, who, roll) { return :nibbled }
  if before.parasites.on(customer) <= 1 { return :spotless }
  if before.cleaner(who).hunger <= Mouthful.parasite.fills { :unfinished } else { none }
}

spec fn parasites_taken(before: Station, after: Station, fish: Fish) -> Int {
  before.parasites.on(fish) - after.parasites.on(fish)
}

// A bite is a nibble just when the cleaner is tempted. Otherwise it takes a parasite, if any's
// left.
pub spec fn bit_by_the_rule(before: Station, after: Station, who: Wrasse, roll: Roll) -> Bool {
  every fish: Fish {
    if before.crowd.place(fish) is :being_cleaned(cleaner, eaten) and cleaner == who {
      taken = if is_tempted(before, who, roll) { 0 } else { min(before.parasites.on(fish), 1) }
      parasites_taken(before, after, fish) == taken
        and if ending_after(before, who, fish, roll) is none {
          after.crowd.place(fish) is :being_cleaned(still, total)
            and still == who
            and total == eaten + 1
        } else {
          after.crowd.place(fish) == :finished(who, after.beat)
        }
    }
  }
}

// A cleaner's count goes up by just what its own customer loses.
pub spec fn is_credited(before: Station, after: Station, who: Wrasse) -> Bool {
  gained = after.parasites.eaten_by(who) - before.parasites.eaten_by(who)
  (gained == 0 or any fish: Fish { is_cleaning(before, who, fish) }) and every fish: Fish {
    if is_cleaning(before, who, fish) { gained == parasites_taken(before, after, fish) }
  }
}

pub spec fn is_cleaning(station: Station, who: Wrasse, fish: Fish) -> Bool {
  station.crowd.place(fish) is :being_cleaned(cleaner, _) and cleaner == who
}

// The visits that are added are just those that this beat's bites end, once each.
pub spec fn are_visits_recorded(before: Station, after: Station, rolls: [Roll; 2]) -> Bool {
  from_pip = visits_ended(before, :pip, rolls[0])
  from_nori = visits_ended(before, :nori, rolls[1])
  at = before.visits.size
  after.visits.size == at + from_pip + from_nori
    and (from_pip == 0 or is_true_record(after.visits[at], before, after, :pip, rolls[0]))
    and (from_nori == 0
      or is_true_record(after.visits[at + from_pip], before, after, :nori, rolls[1]))
}

pub spec fn visits_ended(before: Station, who: Wrasse, roll: Roll) -> Int {
  ends_one = any fish: Fish {
    is_cleaning(before, who, fish) and ending_after(before, who, fish, roll) is not none
  }

  if ends_one { 1 } else { 0 }
}

// It says who had the visit and how it ended, and its witnesses are just those who were in line.
pub spec fn is_true_record(
  visit: Visit,
  before: Station,
  after: Station,
  who: Wrasse,
  roll: Roll,
) -> Bool {
  (visit.day, visit.beat, visit.cleaner) == (after.day, after.beat, who)
    and ending_after(before, who, visit.customer, roll) == visit.ending
    and (before.crowd.place(visit.customer) is :being_cleaned(cleaner, eaten)
      and cleaner == who
      and visit.eaten == eaten + parasites_taken(before, after, visit.customer))
    and every fish: Fish {
      visit.witnesses.has(fish) == (before.crowd.place(fish) is :waiting(_, _))
    }
}

// A fish that isn't being cleaned keeps its parasites. Only at dusk, and only if it missed its
// turn, does it lose half to the shrimp.
spec fn are_others_untouched(before: Station, after: Station, is_dusk: Bool) -> Bool {
  every fish: Fish {
    if before.crowd.place(fish) is not :being_cleaned(_, _) {
      missed_turn =
        after.crowd.place(fish) is :elsewhere | :gone(:impatient | :distrustful | :closed, _)
      parasites_taken(before, after, fish)
        == (if is_dusk and missed_turn { before.parasites.on(fish) / 2 } else { 0 })
    }
  }
}
