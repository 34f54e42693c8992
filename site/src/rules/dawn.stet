// What has happened by morning: each fish has caught its parasites, and is due at some beat or has
// gone to the shrimp.
import random
import ./attendance { will_come }
import ./cast { Fish, cast_size, fish_are_listed_in_order, most_beyond_itch }
import ./crowd { Crowd }
import ./dice { dice_at_dawn }
import ./limits { has_room_for_nights }
import ./season { last_day }
import ./station { Station }

// Customers come in on the tide, a few at a time, which is what makes a line.
const wave_size = 6
const beats_in_a_wave = 5
const beats_between_waves = 18

// The last beat of the last wave, on a day when everyone comes.
const latest_arrival = (cast_size - 1) / wave_size * beats_between_waves + beats_in_a_wave

pub fn begin_day(edit station: Station, seed: u32) {
  proved require 1 <= station.day <= last_day
  proved require has_room_for_nights(station.parasites, last_day - station.day + 1)
  claim never panics

  // Those who choose to come are due, and nothing else changes but the parasites that are caught.
  spec was = old station
  claim is_dawn(station) and every fish: Fish { is_due_in_time(station, fish) }
  claim identical(station, Station { ..was, crowd: station.crowd, parasites: station.parasites })
  claim station.parasites.eaten == was.parasites.eaten
  claim every fish: Fish {
    station.parasites.on(fish) >= was.parasites.on(fish)
      and station.parasites.removed_from(fish) == was.parasites.removed_from(fish)
  }

  claim has_room_for_nights(station.parasites, last_day - station.day)

  station.crowd = Crowd {}

  var dice = dice_at_dawn(seed, station.day)
  present = shuffled_cast(station.day, edit dice)
  proof fish_are_listed_in_order()
  var coming = 0
  for at, fish in present {
    invariant 0 <= coming <= at
    invariant every other: Fish { station.parasites.on(other) >= was.parasites.on(other) }

    invariant every other: Fish {
      station.parasites.caught_by(other)
        <= was.parasites.caught_by(other)
          + (if present[..at].has(other) { other.most_in_a_night() } else { 0 })
    }

    invariant every other: Fish { is_due_in_time(station, other) }
    invariant every other: Fish {
      if present[..at].has(other) {
        has_chosen(station, other)
      } else {
        station.crowd.place(other) == :away
      }
    }

    prove not present[..at].has(fish)
    prove every other: Fish {
      present[..at + 1].has(other) == (present[..at].has(other) or other == fish)
    }

    station.parasites.infest(fish, fish.itch + dice.below(most_beyond_itch + 1))
    if will_come(station.visits, fish, station.day) {
      wave_begins = 1 + coming / wave_size * beats_between_waves
      station.crowd.put(fish, :due(wave_begins + dice.below(beats_in_a_wave)))
      coming += 1
    } else {
      station.crowd.put(fish, :elsewhere)
    }
  }
}

// Each fish that has come to the reef by this day, once.
fn shuffled_cast(day: Int, edit dice: random.Rng) -> List<Fish> {
  claim every fish: Fish { result.has(fish) == (fish.first_day <= day) }
  claim result.size <= cast_size and result.all_distinct(fish => fish)

  var present = Fish.all.filter(fish => fish.first_day <= day)
  prove present.all_distinct(fish => fish)
  spec in_order = present
  dice.shuffle(edit present)
  proof permutation_distinct(present, in_order, fish => fish)
  proof fish_are_listed_in_order()
  present
}

// Each fish that has come to the reef is due just if it chooses to come.
pub spec fn is_dawn(station: Station) -> Bool {
  every fish: Fish {
    if station.day < fish.first_day {
      station.crowd.place(fish) == :away
    } else {
      has_chosen(station, fish)
    }
  }
}

spec fn has_chosen(station: Station, fish: Fish) -> Bool {
  if will_come(station.visits, fish, station.day) {
    station.crowd.place(fish) is :due(_)
  } else {
    station.crowd.place(fish) == :elsewhere
  }
}

spec fn is_due_in_time(station: Station, fish: Fish) -> Bool {
  if station.crowd.place(fish) is :due(beat) { 1 <= beat <= latest_arrival }
}
