// Who may have a second turn, said of the record of visits. These rules check
// Station.is_unfinished_local, so they mustn't call it.
import ./bite { are_visits_recorded, bit_by_the_rule }
import ./cast { Fish }
import ./opinion { Visit }
import ./station { Station }
import ./temptation { Roll }
import ./waiting { moves_for_its_own_reasons }

spec fn turns(visits: [Visit], fish: Fish, day: Int) -> Int {
  visits.count(visit => visit.customer == fish and visit.day == day)
}

// It's a local that has had one visit today, which ended unfinished.
pub spec fn is_left_unfinished(station: Station, fish: Fish) -> Bool {
  fish.kind == :local
    and turns(station.visits, fish, station.day) == 1
    and every visit in station.visits {
      if visit.customer == fish and visit.day == station.day { visit.ending == :unfinished }
    }
}

// No fish has more than two visits in a day, and only a local whose first ended unfinished has a
// second.
spec fn are_turns_fair(visits: [Visit], fish: Fish, day: Int) -> Bool {
  had = visits.filter(visit => visit.customer == fish and visit.day == day)
  had.size <= 1 or (had.size == 2 and fish.kind == :local and had[0].ending == :unfinished)
}

// The turns have been fair so far, and so would those that are still to come. A save's visits are
// taken as written, so Season claims that each move keeps this, and doesn't check it in a save.
pub spec fn has_fair_turns(station: Station) -> Bool {
  (every visit in station.visits { visit.day <= station.day }) and every fish: Fish {
    (every day: Int { are_turns_fair(station.visits, fish, day) })
      and if awaits_visit(station, fish) {
        turns(station.visits, fish, station.day) == 0 or is_left_unfinished(station, fish)
      }
  }
}

spec fn awaits_visit(station: Station, fish: Fish) -> Bool {
  station.crowd.place(fish) is :due(_) | :waiting(_, _) | :being_cleaned(_, _)
}

pub proof fn beat_keeps_turns_fair(before: Station, after: Station, rolls: [Roll; 2]) {
  require after.day == before.day
  require after.visits.starts_with(before.visits) and are_visits_recorded(before, after, rolls)
  require bit_by_the_rule(before, after, :pip, rolls[0])
  require bit_by_the_rule(before, after, :nori, rolls[1])
  require every fish: Fish { moves_for_its_own_reasons(before, after, fish) }
  claim if has_fair_turns(before) { has_fair_turns(after) }

  spec added = after.visits[before.visits.size..]
  prove after.visits == before.visits + added
  prove every visit in added {
    visit.day == after.day
      and awaits_visit(before, visit.customer)
      and not awaits_visit(after, visit.customer)
  }

  prove every fish: Fish {
    every day: Int {
      if has_fair_turns(before) { are_turns_fair(after.visits, fish, day) }
    }
  } by {
    beat_adds_a_fair_turn(before, added, fish, day)
  }
}

proof fn beat_adds_a_fair_turn(before: Station, added: [Visit], fish: Fish, day: Int) {
  require added.size <= 2 and if added.size == 2 { added[0].customer != added[1].customer }
  require every visit in added {
    visit.day == before.day and awaits_visit(before, visit.customer)
  }

  claim if has_fair_turns(before) { are_turns_fair(before.visits + added, fish, day) }

  spec had = before.visits.filter(visit => visit.customer == fish and visit.day == day)
  spec more = added.filter(visit => visit.customer == fish and visit.day == day)
  prove (before.visits + added).filter(visit => visit.customer == fish and visit.day == day)
    == had + more
  prove more.size <= 1
  prove had.size == turns(before.visits, fish, day)
  prove if more.size == 1 { day == before.day and awaits_visit(before, fish) }
  prove if day == before.day and is_left_unfinished(before, fish) {
    had.size == 1 and had[0].ending == :unfinished
  }
}
