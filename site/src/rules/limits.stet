// Season claims these limits on its counts of parasites, so a save that breaks one isn't loaded.
// Each leaves room for what play can still add, or a save could load today and be refused tomorrow.
import ./bite { are_visits_recorded, bit_by_the_rule }
import ./cast { Fish, cast_size, fish_are_listed_in_order }
import ./logbook { Entry, eaten_on }
import ./opinion { Visit }
import ./parasites { Parasites, heaviest_load, most_for_a_customer, most_for_the_reef }
import ./season { last_day }
import ./station { Station }
import ./temptation { Roll }
import ./waiting { moves_for_its_own_reasons }

// A visit takes one load at most, and one that's under way may yet take all that's on its customer.
pub spec fn are_visits_in_limits(station: Station) -> Bool {
  (every visit in station.visits { 0 <= visit.eaten <= heaviest_load }) and every fish in Fish.all {
    if station.crowd.place(fish) is :being_cleaned(_, eaten) {
      0 <= eaten <= heaviest_load - station.parasites.on(fish)
    }
  }
}

pub spec fn has_room_for_nights(parasites: Parasites, nights: Int) -> Bool {
  every fish in Fish.all {
    parasites.caught_by(fish) + nights * fish.most_in_a_night() <= most_for_a_customer
  }
}

// A day that isn't in the logbook yet will get the sum of its visits.
pub spec fn is_logbook_in_limits(logbook: [Entry], station: Station) -> Bool {
  (every entry in logbook { 0 <= entry.eaten <= most_for_the_reef })
    and every day in station.day..=last_day { most_eaten_on(station, day) <= most_for_the_reef }
}

// Even if every fish comes that day, its visits won't add up to too much.
pub spec fn has_room_for_a_day(station: Station, day: Int) -> Bool {
  eaten_on(station.visits, day) + cast_size * heaviest_load <= most_for_the_reef
}

// What that day's visits add up to, if those that are still to come take all that they can.
spec fn most_eaten_on(station: Station, day: Int) -> Int {
  to_come = if day == station.day { room_for_today(station) } else { cast_size * heaviest_load }
  eaten_on(station.visits, day) + to_come
}

spec fn room_for_today(station: Station) -> Int { Fish.all.sum(fish => room_for(station, fish)) }

// A fish's turns take one full load between them, since the second only gets what the first left.
spec fn room_for(station: Station, fish: Fish) -> Int {
  had_first_turn = station.is_unfinished_local(fish)
  left = Int(station.parasites.on(fish))
  match station.crowd.place(fish) {
    :due(_) | :waiting(_, _) => if had_first_turn { left } else { heaviest_load }
    :being_cleaned(_, eaten) => if had_first_turn { eaten + left } else { heaviest_load }
    :finished(_, _) => if had_first_turn { left } else { 0 }
    :away | :elsewhere | :gone(_, _) => 0
  }
}

// The fish that are due at dawn need no more room than was kept for their day.
pub proof fn dawn_keeps_limits(logbook: [Entry], before: Station, after: Station) {
  require is_logbook_in_limits(logbook, before) and has_room_for_a_day(before, before.day)
  require after.day == before.day and after.visits == before.visits
  require every fish: Fish { after.crowd.place(fish) is not :being_cleaned(_, _) }
  claim is_logbook_in_limits(logbook, after)

  // No fish needs more than one load.
  prove room_for_today(after) <= cast_size * heaviest_load
}

// A fish needs the same room wherever it is in the line.
pub proof fn wave_keeps_limits(logbook: [Entry], before: Station, after: Station) {
  require is_logbook_in_limits(logbook, before)
  require after.day == before.day and after.visits == before.visits
  require after.parasites == before.parasites
  require every fish: Fish {
    (was, now) = (before.crowd.place(fish), after.crowd.place(fish))
    now == was or (was is :waiting(_, _) and now is :waiting(_, _))
  }

  claim is_logbook_in_limits(logbook, after)

  prove every fish: Fish { room_for(after, fish) == room_for(before, fish) }
  prove room_for_today(after) == room_for_today(before)
}

// Once everyone has gone, no more room is needed, and the day's entry is within its limit.
pub proof fn dusk_keeps_limits(logbook: [Entry], before: Station, after: Station) {
  require is_logbook_in_limits(logbook, before) and are_visits_in_limits(before)
  require before.day <= last_day and before.crowd.has_dispersed()
  require after.day == before.day and after.visits == before.visits and after.crowd == before.crowd
  claim is_logbook_in_limits(logbook, after)
  claim 0 <= eaten_on(after.visits, after.day) <= most_for_the_reef

  prove most_eaten_on(before, before.day) <= most_for_the_reef
}

spec fn eaten_from(visits: [Visit], fish: Fish) -> Int {
  visits.sum(visit => if visit.customer == fish { visit.eaten } else { 0 })
}

proof fn eaten_by_customer(visits: [Visit]) {
  claim Fish.all.sum(fish => eaten_from(visits, fish)) == visits.sum(visit => visit.eaten)

  if visits.size > 0 { eaten_by_customer(visits[..visits.size - 1]) }
}

// Each visit that a beat records is one that there was room for.
pub proof fn beat_keeps_limits(before: Station, after: Station, rolls: [Roll; 2]) {
  require are_visits_in_limits(before) and after.day == before.day
  require after.visits.starts_with(before.visits) and are_visits_recorded(before, after, rolls)
  require bit_by_the_rule(before, after, :pip, rolls[0])
  require bit_by_the_rule(before, after, :nori, rolls[1])
  require every fish: Fish { moves_for_its_own_reasons(before, after, fish) }
  require every fish: Fish { after.parasites.on(fish) <= before.parasites.on(fish) }
  claim are_visits_in_limits(after)
  claim every day: Int { most_eaten_on(after, day) <= most_eaten_on(before, day) }

  spec added = after.visits[before.visits.size..]
  proof fish_are_listed_in_order()
  prove every visit in added { 0 <= visit.eaten <= heaviest_load and visit.day == after.day }
  prove every fish: Fish { room_for(after, fish) <= room_for(before, fish) }

  // Each new visit comes out of the room that was kept for its customer.
  prove every visit in added {
    room_for(after, visit.customer) + visit.eaten <= room_for(before, visit.customer)
  }

  prove if added.size == 2 { added[0].customer != added[1].customer }
  prove every fish: Fish {
    room_for(after, fish) + eaten_from(added, fish) <= room_for(before, fish)
  }

  proof eaten_by_customer(added)
  proof sum_le(
    Fish.all,
    fish => room_for(after, fish) + eaten_from(added, fish),
    fish => room_for(before, fish),
  )
  prove room_for_today(after) + added.sum(visit => visit.eaten) <= room_for_today(before)
}
