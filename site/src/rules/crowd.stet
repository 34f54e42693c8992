// Where each customer is during a day. A day is counted in beats, and a cleaner takes one mouthful
// in each.
import json { Json }
import ./cast { Fish, Wrasse, cast_size }
import ./waiting { was_waved }

pub const closing_beat = 48

// How many beats a traveler will spend in line.
pub const traveler_patience = 7

// How long a fish that trusts neither cleaner stays to watch, in case it was wrong about them.
pub const wary_patience = 7

pub type Farewell = served | impatient | distrustful | closed

pub type Place =
  | away
  | elsewhere
  | due(beat: Int)
  | waiting(since: Int, ticket: Int)
  | being_cleaned(cleaner: Wrasse, eaten: Int)
  | finished(cleaner: Wrasse, beat: Int)
  | gone(why: Farewell, beat: Int)

pub data Crowd { places: [Place; cast_size] = [Place.away; cast_size] }

pub Farewell is Json
pub Place is Json
pub Crowd is Json

pub fn Crowd.place(self, fish: Fish) -> Place { @places[Int(fish)] }

pub fn Crowd.put(edit self, fish: Fish, place: Place) {
  claim every other: Fish {
    @place(other) == (if other == fish { place } else { old @place(other) })
  }

  @places[Int(fish)] = place
}

// Those who are waiting, from the front of the line to the back.
pub fn Crowd.line(self) -> List<Fish> {
  claim every fish: Fish { result.has(fish) == (@place(fish) is :waiting(_, _)) }
  claim result.size == Fish.all.count(fish => @place(fish) is :waiting(_, _))
  claim every i in 0..result.size {
    every j in i..result.size { @place(result[i]).ticket() <= @place(result[j]).ticket() }
  }

  claim result.all_distinct(fish => fish)

  Fish.all.filter(fish => @place(fish) is :waiting(_, _)).sorted_by(fish => @place(fish).ticket())
}

// The lower its ticket, the nearer a fish is to the front.
pub fn Place.ticket(self) -> Int {
  claim if self is :waiting(_, ticket) { result == ticket }

  if self is :waiting(_, ticket) { ticket } else { 0 }
}

pub fn Place.cleaner(self) -> Wrasse? {
  match self {
    :being_cleaned(cleaner, _) | :finished(cleaner, _) => cleaner
    else => none
  }
}

// Whether a fish that's here wanted cleaning today, and didn't get its turn.
pub fn Place.has_missed_its_turn(self) -> Bool {
  self is :elsewhere | :gone(:impatient | :distrustful | :closed, _)
}

pub fn Crowd.customer_of(self, cleaner: Wrasse) -> Fish? {
  claim if result is some(fish) {
    @place(fish).cleaner() == cleaner
  } else {
    every fish: Fish { @place(fish).cleaner() != cleaner }
  }

  Fish.all.first_where(fish => @place(fish).cleaner() == cleaner)
}

// No two fish are with the same cleaner.
pub spec fn Crowd.is_one_to_a_cleaner(self) -> Bool {
  every fish in Fish.all {
    every other in Fish.all {
      fish == other
        or @place(fish).cleaner() is none
        or @place(fish).cleaner() != @place(other).cleaner()
    }
  }
}

pub fn Crowd.wave_forward(edit self, fish: Fish) {
  claim was_waved(old self, self, fish)

  line = @line()
  if @place(fish) is not :waiting(_, _) or line.first() == fish { return }

  // The whole line gets new tickets, so that no number of waves can run out of lower ones. They're
  // negative, since a fish that arrives later takes its beat as its ticket.
  for at, other in line {
    invariant every it: Fish {
      if not line[..at].has(it) { @place(it) == old @place(it) }
    }

    invariant every i in 0..at {
      old @place(line[i]) is :waiting(since, _)
        and @place(line[i]) == :waiting(since, (if line[i] == fish { -1 } else { i }) - cast_size)
    }

    prove not line[..at].has(other)
    :waiting(since, _) = @place(other) else never
    position = if other == fish { -1 } else { at }
    @put(other, :waiting(since, position - cast_size))
  }
}

pub fn Crowd.has_dispersed(self) -> Bool {
  @places.all(place => place is :away | :elsewhere | :gone(_, _))
}

// How long a traveler who's in line will go on waiting.
pub fn Place.beats_left(self, fish: Fish, now: Int) -> Int? {
  :waiting(since, _) = self else return none
  if fish.kind == :traveler { min(since + traveler_patience, closing_beat) - now } else { none }
}

// Where a fish goes by itself at this beat. With `may_rejoin`, it lines up again after its visit.
pub fn Place.next(self, fish: Fish, has_trust: Bool, now: Int, may_rejoin: Bool = false) -> Place {
  match self {
    :due(beat) if now >= beat => :waiting(now, now)
    :finished(_, beat) if may_rejoin and beat < now < closing_beat => :waiting(now, now)
    :finished(_, beat) if now > beat => :gone(:served, now)
    :waiting(since, _) if not has_trust and now - since >= wary_patience => :gone(:distrustful, now)
    :waiting(since, _) if fish.kind == :traveler and now - since >= traveler_patience =>
      :gone(:impatient, now)
    :waiting(_, _) if now >= closing_beat => :gone(:closed, now)
    else => self
  }
}

// A traveler in line has a countdown, and leaves just when that runs out. Nobody else has one.
pub proof fn countdown_is_true(
  place: Place,
  fish: Fish,
  has_trust: Bool,
  may_rejoin: Bool,
  now: u8,
  later: u8,
) {
  require if place is :waiting(since, _) { 0 <= since <= now }  // As it is in every season.

  spec left = place.beats_left(fish, now)
  claim (left is none) == (fish.kind == :local or place is not :waiting(_, _))
  claim if left is some(beats) {
    (place.next(fish, has_trust, later, may_rejoin: may_rejoin) is :gone(_, _))
      == (Int(later) - now >= beats)
  }
}
