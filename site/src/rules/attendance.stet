// Who comes to the station on each day.
import ./bite { are_visits_recorded }
import ./cast { Fish }
import ./opinion { Visit, judgment_ignores_gossip, look_alike_to, trusts_either }
import ./season { last_day }
import ./station { Station }
import ./temptation { Roll }
import ./waiting { moves_for_its_own_reasons }

// A fish that has given up on both cleaners still swims by every other day, to watch.
pub fn will_come(visits: [Visit], fish: Fish, day: Int) -> Bool {
  trusts_either(visits, fish) or (day + Int(fish)) % 2 == 0
}

// Gossip can't bring a fish to the station, or keep it away.
pub proof fn coming_ignores_gossip(ours: [Visit], theirs: [Visit], fish: Fish, day: Int) {
  require look_alike_to(fish, ours, theirs) and 1 <= day <= last_day
  claim will_come(ours, fish, day) == will_come(theirs, fish, day)

  judgment_ignores_gossip(ours, theirs, fish)
}

// A fish that trusts either cleaner never misses a day, and any other comes just every other day.
pub proof fn only_distrust_keeps_a_fish_away(visits: [Visit], fish: Fish, day: Int) {
  require 1 <= day < last_day

  spec today = will_come(visits, fish, day)
  spec tomorrow = will_come(visits, fish, day + 1)
  claim if trusts_either(visits, fish) { today and tomorrow } else { today != tomorrow }
}

// Every fish distrusts both cleaners, and none is in the middle of a visit, as none is at dusk.
pub spec fn is_deserted(station: Station) -> Bool {
  every fish: Fish {
    not trusts_either(station.visits, fish)
      and station.crowd.place(fish) is not :being_cleaned(_, _)
  }
}

pub proof fn beat_leaves_it_deserted(before: Station, after: Station, rolls: [Roll; 2]) {
  require after.visits.starts_with(before.visits) and are_visits_recorded(before, after, rolls)
  require every fish: Fish { moves_for_its_own_reasons(before, after, fish) }
  claim if is_deserted(before) { is_deserted(after) and after.visits == before.visits }
}
