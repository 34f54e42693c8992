// What a beat has to do for the fish that aren't in a chair, said of the station before it and
// after it. Season.tick claims each rule here. None of this is built, and it mustn't call
// Place.next.
import ./cast { Fish, Wrasse }
import ./opinion { trusts, trusts_either }
import ./station { Station }

// These are written out again, so that a slip in crowd.stet can't change the rules as well.
const patience = 7
const closing_time = 48

// No local who trusts either cleaner loses its place before closing time, except to be cleaned.
pub spec fn locals_wait(before: Station, after: Station) -> Bool {
  every fish: Fish {
    if fish.kind == :local
        and before.crowd.place(fish) is :waiting(_, _)
        and trusts_either(after.visits, fish)
        and after.beat < closing_time {
      after.crowd.place(fish) == before.crowd.place(fish)
        or after.crowd.place(fish) is :being_cleaned(_, _)
    }
  }
}

// No traveler is still in line once its patience is up.
pub spec fn travelers_leave(after: Station) -> Bool {
  every fish: Fish {
    if fish.kind == :traveler and after.crowd.place(fish) is :waiting(since, _) {
      after.beat - since < patience
    }
  }
}

// Whatever a fish does, its reason is its own opinion or the clock.
pub spec fn moves_for_its_own_reasons(before: Station, after: Station, fish: Fish) -> Bool {
  (was, now) = (before.crowd.place(fish), after.crowd.place(fish))
  has_trust = trusts_either(after.visits, fish)
  match was {
    :waiting(since, _) => {
      is_tired = after.beat - since >= patience
      match now {
        :waiting(_, _) => now == was
          and after.beat < closing_time
          and (not is_tired or (has_trust and fish.kind == :local))
        :being_cleaned(who, eaten) => eaten == 0 and trusts(after.visits, fish, who)
        :gone(:impatient, _) => is_tired and has_trust and fish.kind == :traveler
        :gone(:distrustful, _) => is_tired and not has_trust
        :gone(:closed, _) => after.beat >= closing_time
        else => false
      }
    }
    :due(beat) => now == (if beat <= after.beat { :waiting(after.beat, after.beat) } else { was })
    :finished(_, beat) => now == (if beat < after.beat { :gone(:served, after.beat) } else { was })
    :away | :elsewhere | :gone(_, _) => now == was
    :being_cleaned(_, _) => true  // That's for bite.stet to say.
  }
}
