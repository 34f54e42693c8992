// What a beat has to do for the fish that aren't in a chair, said of the station before it and
// after it. Season.tick claims these rules. They check Place.next, so they mustn't call it.
import ./cast { Fish, Wrasse }
import ./crowd { Crowd }
import ./opinion { trusts, trusts_either }
import ./station { Station }
import ./turns { is_left_unfinished }

// These are written out again, so that a slip in the code can't change the rules as well.
const patience = 7
const closing_time = 48
const waking_hunger = 12

pub spec fn follows_the_line_rules(before: Station, after: Station) -> Bool {
  (every fish: Fish { moves_for_its_own_reasons(before, after, fish) })
    and (every who: Wrasse { calls_in_turn(before, after, who) })
    and (every who: Wrasse { obeys_orders(before, after, who) })
    and (every fish: Fish { keeps_its_order(before, after, fish) })
    and every who: Wrasse {
      every fish: Fish { is_blamed_fairly(before, after, who, fish) }
    }
}

// Whatever a fish does, its reason is its own opinion, the clock or a second turn. So a local who
// trusts either cleaner waits until closing time, and any other fish until its patience is up.
pub spec fn moves_for_its_own_reasons(before: Station, after: Station, fish: Fish) -> Bool {
  (was, now) = (before.crowd.place(fish), after.crowd.place(fish))
  has_trust = trusts_either(after.visits, fish)
  match was {
    :waiting(since, _) => {
      is_tired = after.beat - since >= patience
      match now {
        :waiting(_, _) => now == was
          and after.beat < closing_time
          and (not is_tired or (has_trust and fish.kind == :local))
        :being_cleaned(who, eaten) => eaten == 0 and trusts(after.visits, fish, who)
        :gone(:impatient, _) => is_tired and has_trust and fish.kind == :traveler
        :gone(:distrustful, _) => is_tired and not has_trust
        :gone(:closed, _) => after.beat >= closing_time
        else => false
      }
    }
    :due(beat) => now == (if beat <= after.beat { :waiting(after.beat, after.beat) } else { was })
    :finished(_, beat) if beat >= after.beat => now == was
    :finished(_, _) if gets_second_turn(before, after, fish) =>
      now == :waiting(after.beat, after.beat)
    :finished(_, _) => now == :gone(:served, after.beat)
    :away | :elsewhere | :gone(_, _) => now == was
    :being_cleaned(_, _) => true  // That's for bite.stet to say.
  }
}

// It takes the switch, an unfinished first visit, and a station that's still open.
spec fn gets_second_turn(before: Station, after: Station, fish: Fish) -> Bool {
  before.gives_second_turns and is_left_unfinished(after, fish) and after.beat < closing_time
}

// A cleaner calls a customer only if it's free, awake and not on a break. Then nobody who trusts it
// is left in line, unless that fish is sent to the other, or the call went to one that was at least
// as near the front.
pub spec fn calls_in_turn(before: Station, after: Station, who: Wrasse) -> Bool {
  if is_free_and_awake(before, who) and not before.orders.is_on_break(who) {
    every fish: Fish {
      if before.crowd.place(fish) is :waiting(_, ticket)
          and trusts(after.visits, fish, who)
          and not is_for_the_other(before, after, who, fish) {
        after.crowd.place(fish) is :being_cleaned(_, _) or any other: Fish {
          was_called(before, after, who, other) and before.crowd.place(other).ticket() <= ticket
        }
      }
    }
  } else {
    every fish: Fish { not was_called(before, after, who, fish) }
  }
}

spec fn is_free_and_awake(station: Station, who: Wrasse) -> Bool {
  station.cleaner(who).hunger >= waking_hunger
    and every fish: Fish { station.crowd.place(fish).cleaner() != who }
}

// No cleaner calls a fish that's sent to the other, or calls anyone while it's on a break.
pub spec fn obeys_orders(before: Station, after: Station, who: Wrasse) -> Bool {
  every fish: Fish {
    if was_called(before, after, who, fish) { not is_held_back(before, after, who, fish) }
  }
}

// A fish keeps its order until it leaves the line or distrusts that cleaner. No beat gives it one.
pub spec fn keeps_its_order(before: Station, after: Station, fish: Fish) -> Bool {
  is_kept = before.orders.sent_to(fish) is some(who)
    and before.crowd.place(fish) is :waiting(_, _)
    and after.crowd.place(fish) is :waiting(_, _)
    and trusts(after.visits, fish, who)
  after.orders.sent_to(fish) == (if is_kept { before.orders.sent_to(fish) } else { none })
}

// As a fish gives up, it's noted whether only an order kept a cleaner that it trusted idle. That
// note then stands.
pub spec fn is_blamed_fairly(before: Station, after: Station, who: Wrasse, fish: Fish) -> Bool {
  is_blamed = after.orders.kept_idle(who, fish)
  if before.crowd.place(fish) is not :waiting(_, _) {
    return is_blamed == before.orders.kept_idle(who, fish)
  }

  if after.crowd.place(fish) is :gone(_, _) {
    is_blamed == is_idle_by_order(before, after, who, fish)
  }
}

pub spec fn is_idle_by_order(before: Station, after: Station, who: Wrasse, fish: Fish) -> Bool {
  is_idle = is_free_and_awake(before, who)
    and every other: Fish { not was_called(before, after, who, other) }
  is_idle and trusts(after.visits, fish, who) and is_held_back(before, after, who, fish)
}

spec fn is_held_back(before: Station, after: Station, who: Wrasse, fish: Fish) -> Bool {
  before.orders.is_on_break(who) or is_for_the_other(before, after, who, fish)
}

// An order doesn't count at the beat in which its fish stops trusting that cleaner.
spec fn is_for_the_other(before: Station, after: Station, who: Wrasse, fish: Fish) -> Bool {
  before.orders.sent_to(fish) is some(chosen)
    and chosen != who
    and trusts(after.visits, fish, chosen)
}

spec fn was_called(before: Station, after: Station, who: Wrasse, fish: Fish) -> Bool {
  before.crowd.place(fish) is :waiting(_, _) and after.crowd.place(fish).cleaner() == who
}

// A fish in line goes ahead of all the others, who keep their order. Nobody gains any patience by
// it, or joins or leaves the line. If it's at the front already, nothing changes at all.
pub spec fn was_waved(before: Crowd, after: Crowd, waved: Fish) -> Bool {
  if before.place(waved) is not :waiting(_, _) { return after == before }
  line = before.line()
  if line.first() == waved { return after == before }
  is_in_order = every i in 0..line.size {
    line[i] == waved
      or (after.place(waved).ticket() < after.place(line[i]).ticket() and every j in 0..i {
        after.place(line[j]).ticket() < after.place(line[i]).ticket()
      })
  }

  is_in_order and every fish: Fish {
    if before.place(fish) is :waiting(since, _) {
      // A fish that arrives later has a ticket above 0, and so goes behind.
      after.place(fish) is :waiting(still_since, ticket) and still_since == since and ticket <= 0
    } else {
      after.place(fish) == before.place(fish)
    }
  }
}
