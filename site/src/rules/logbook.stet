// What's written down at dusk: how the day went, and how healthy each customer is.
import json { Json }
import ./cast { Fish, cast_size }
import ./opinion { Ending, Visit, reputation }
import ./parasites { Load, heaviest_load }
import ./station { Station }
import ./temptation { Level, level }

pub const first_health = 50

pub data Entry {
  day: Int,
  reputation: Int,
  spotless: Int,
  unfinished: Int,
  nibbled: Int,
  went_elsewhere: Int,
  eaten: Int,
  health: [Level; cast_size],
}

// The field keeps its first name in a save.
pub Entry is Json { went_elsewhere as "lost" }

// A fish recovers if it goes to bed with fewer than three parasites, and a nibble leaves a sore.
pub fn health_change(parasites: Load, was_nibbled: Bool) -> Int {
  // A fish that's left clean and unharmed always gets better.
  claim if parasites == 0 and not was_nibbled { result > 0 }

  (if parasites < 3 { 6 - 2 * parasites } else { 2 - parasites })
    - (if was_nibbled { 3 } else { 0 })
}

pub fn write_entry(station: Station, health_at_dawn: [Level; cast_size]) -> Entry {
  proved require every visit in station.visits { 0 <= visit.eaten <= heaviest_load }
  claim never panics
  claim result.day == station.day and result.eaten == eaten_on(station.visits, station.day)

  today = station.visits.filter(visit => visit.day == station.day)

  // The sum can't overflow on the way.
  prove every size in 0..=today.size {
    0 <= today[..size].sum(visit => visit.eaten) <= heaviest_load * size
  }

  var health = health_at_dawn
  for fish in Fish.all {
    if station.crowd.place(fish) == :away { continue }
    was_nibbled = today.any(visit => visit.customer == fish and visit.ending == :nibbled)
    change = health_change(station.parasites.on(fish), was_nibbled)
    health[Int(fish)] = level(health[Int(fish)] + change)
  }

  Entry {
    day: station.day,
    reputation: reputation(station.visits),
    spotless: count_endings(today, :spotless),
    unfinished: count_endings(today, :unfinished),
    nibbled: count_endings(today, :nibbled),
    went_elsewhere: Fish.all.count(fish => station.crowd.place(fish).has_missed_its_turn()),
    eaten: today.sum(visit => visit.eaten),
    health,
  }
}

pub spec fn eaten_on(visits: [Visit], day: Int) -> Int {
  visits.sum(visit => if visit.day == day { visit.eaten } else { 0 })
}

fn count_endings(visits: [Visit], ending: Ending) -> Int { visits.count(it => it.ending == ending) }

// The average health of those who had come to the reef by that day.
pub fn Entry.reef_health(self) -> Int {
  present = Fish.all.filter(fish => fish.first_day <= @day)
  present.sum(fish => Int(@health[Int(fish)])) / max(present.size, 1)
}
