// The station at work, one beat at a time.
//
// Station.tick's claims are the promises, and bite.stet and waiting.stet spell them out. Every
// claim on a private function here is only a step in their proof.
import json { Json }
import ./bite {
  bit_by_the_rule, follows_the_bite_rules, is_cleaning, is_credited, is_tempted, is_true_record,
  visits_ended,
}
import ./cast { Fish, Wrasse, fish_are_listed_in_order }
import ./cleaner { Cleaner }
import ./crowd { Crowd, Place, closing_beat }
import ./limits { are_visits_in_limits }
import ./opinion { Ending, Visit, trusts, trusts_either }
import ./orders { Orders }
import ./parasites { Load, Parasites, heaviest_load }
import ./temptation { Roll, cheats }
import ./turns { is_left_unfinished }
import ./waiting {
  calls_in_turn, follows_the_line_rules, is_blamed_fairly, is_idle_by_order, keeps_its_order,
  moves_for_its_own_reasons, obeys_orders,
}

// A fish that's called at closing time with the heaviest load swims off at this beat. Nothing stops
// a day here, and the proofs show that none gets further.
pub const last_beat = 61

pub data Station {
  day: Int = 1,
  beat: Int = 0,
  cleaners: [Cleaner; 2] = [Cleaner {}; 2],
  crowd: Crowd = Crowd {},
  parasites: Parasites = Parasites(),
  visits: List<Visit> = [],
  orders: Orders = Orders {},
  gives_second_turns: Bool = false,
}

pub Station is Json

pub fn Station.cleaner(self, who: Wrasse) -> Cleaner { @cleaners[Int(who)] }

pub fn Station.can_send(self, fish: Fish, who: Wrasse) -> Bool {
  @crowd.place(fish) is :waiting(_, _) and trusts(@visits, fish, who)
}

// Whether this is a local that has had just one visit today, and was left unfinished. That's so
// wherever it is now, and however the switch for second turns is set.
pub fn Station.is_unfinished_local(self, fish: Fish) -> Bool {
  claim result == is_left_unfinished(self, fish)

  today = @visits.filter(visit => visit.day == @day and visit.customer == fish)
  fish.kind == :local and today.size == 1 and today[0].ending == :unfinished
}

// Whether this fish is in line for its second turn.
pub fn Station.is_back_in_line(self, fish: Fish) -> Bool {
  @crowd.place(fish) is :waiting(_, _) and @is_unfinished_local(fish)
}

// A fish is only sent while it's in line, and to a cleaner that it trusts.
pub spec fn Station.are_orders_valid(self) -> Bool {
  every fish in Fish.all {
    if @orders.sent_to(fish) is some(who) { @can_send(fish, who) }
  }
}

// Everyone will have gone by the last beat, wherever they are now.
pub spec fn Station.is_on_schedule(self) -> Bool {
  0 <= @beat <= last_beat
    and every fish in Fish.all { is_in_time(@crowd.place(fish), @parasites.on(fish), @beat) }
}

spec fn is_in_time(place: Place, load: Load, now: Int) -> Bool {
  match place {
    :due(beat) => now < beat < closing_beat
    :waiting(since, _) => 0 <= since <= now < closing_beat
    :being_cleaned(_, _) => now + max(load, 1) < last_beat
    :finished(_, beat) => beat == now and now < last_beat
    :away | :elsewhere | :gone(_, _) => true
  }
}

// `rolls` has one for each cleaner.
pub fn Station.tick(edit self, rolls: [Roll; 2]) {
  proved require @crowd.is_one_to_a_cleaner() and @is_on_schedule() and @beat < last_beat
  proved require are_visits_in_limits(self)

  // The past is never rewritten.
  claim @visits.starts_with(old @visits)

  // Season.tick passes these on to the page.
  claim follows_the_bite_rules(old self, self, rolls, false)
  claim follows_the_line_rules(old self, self)

  // The clock moves on by one, and the player's settings stay as they are.
  claim @orders.breaks == old @orders.breaks and @gives_second_turns == old @gives_second_turns
  claim @day == old @day and @beat == old @beat + 1

  // The next beat can rely on what this one did.
  claim @crowd.is_one_to_a_cleaner() and @is_on_schedule()

  @beat += 1
  @take_bites(rolls)
  @end_lapsed_orders()  // A fish that has just lost its trust can go to the other cleaner at once.
  @move_line()
  @end_lapsed_orders()  // Some have left the line.
  @cleaners[0].grow_hungry(:pip)
  @cleaners[1].grow_hungry(:nori)
}

// The first half of a beat.
fn Station.take_bites(edit self, rolls: [Roll; 2]) {
  proved require @crowd.is_one_to_a_cleaner() and are_visits_in_limits(self)

  // A step: the bite rules hold by now, and the line is as it was.
  spec was = old self
  claim follows_the_bite_rules(was, self, rolls, false) and @visits.starts_with(was.visits)
  claim every fish: Fish {
    @crowd.place(fish).cleaner() == was.crowd.place(fish).cleaner()
      and (was.crowd.place(fish) is :being_cleaned(_, _)
        or @crowd.place(fish) == was.crowd.place(fish))
  }

  // A step: an idle cleaner is as it was, and so is all else that the second half relies on.
  claim every who: Wrasse {
    @cleaner(who) == was.cleaner(who) or any fish: Fish { was.crowd.place(fish).cleaner() == who }
  }

  claim @crowd.is_one_to_a_cleaner() and @day == was.day and @beat == was.beat
  claim @orders == was.orders and @gives_second_turns == was.gives_second_turns

  @work(:pip, rolls[0])

  // A step: Pip's bite makes no difference to Nori's.
  spec between = self
  prove is_tempted(between, :nori, rolls[1]) == is_tempted(was, :nori, rolls[1])
  prove visits_ended(between, :nori, rolls[1]) == visits_ended(was, :nori, rolls[1])
  @work(:nori, rolls[1])
}

// A fish's order lasts for as long as it could still be given.
fn Station.end_lapsed_orders(edit self) {
  // A step: only the lapsed orders change.
  spec was = old self
  claim identical(self, Station { ..was, orders: Orders { ..was.orders, sent: @orders.sent } })
  claim every fish: Fish { keeps_its_order(was, self, fish) }

  for at, fish in Fish.all {
    invariant every other: Fish {
      if Int(other) < at {
        keeps_its_order(was, self, other)
      } else {
        @orders.sent_to(other) == was.orders.sent_to(other)
      }
    }

    if @orders.sent_to(fish) is some(who) and not @can_send(fish, who) {
      @orders.sent[Int(fish)] = none
    }
  }
}

// The second half of a beat, in which free cleaners call customers, and others come and go.
fn Station.move_line(edit self) {
  proved require @crowd.is_one_to_a_cleaner() and @is_ready_to_move_on()
  proved require @are_orders_valid()

  // A step: only the crowd and the crab's notes change, so the bite rules still hold.
  spec was = old self
  claim identical(self, Station { ..was, crowd: @crowd, orders: @orders })
  claim @orders.sent == was.orders.sent and @orders.breaks == was.orders.breaks
  claim every fish: Fish {
    if was.crowd.place(fish) is :being_cleaned(_, _) { @crowd.place(fish) == was.crowd.place(fish) }
  }

  // A step: the line's rules hold, but for ending the orders of those who leave it.
  claim @crowd.is_one_to_a_cleaner() and @is_on_schedule()
  claim every fish: Fish { moves_for_its_own_reasons(was, self, fish) }
  claim every who: Wrasse { calls_in_turn(was, self, who) }
  claim every who: Wrasse { obeys_orders(was, self, who) }
  claim every who: Wrasse {
    every fish: Fish { is_blamed_fairly(was, self, who, fish) }
  }

  // They take turns at having the first pick.
  (first, second) = if @beat % 2 == 0 {
    (Wrasse.pip, Wrasse.nori)
  } else {
    (Wrasse.nori, Wrasse.pip)
  }

  @call_next(first)
  @call_next(second)
  @take_idle_notes()

  // Steps: the calls and the notes are settled here, since nobody takes a chair as the crowd moves
  // on.
  spec called = self
  prove every who: Wrasse { calls_in_turn(was, called, who) }
  prove every who: Wrasse {
    every fish: Fish {
      if called.crowd.place(fish) is :waiting(_, _) {
        called.orders.kept_idle(who, fish) == is_idle_by_order(was, called, who, fish)
      }
    }
  }

  @crowd = @crowd_moved_on()
  prove every fish: Fish {
    if was.crowd.place(fish) is :waiting(_, _) and @crowd.place(fish) is :gone(_, _) {
      called.crowd.place(fish) is :waiting(_, _)
    }
  }

  prove every fish: Fish {
    if was.crowd.place(fish) is :waiting(_, _) {
      @crowd.place(fish).cleaner() == called.crowd.place(fish).cleaner()
    }
  }
}

// A cleaner that has a customer takes one mouthful, which is either a parasite or slime.
fn Station.work(edit self, who: Wrasse, roll: Roll) {
  proved require @crowd.is_one_to_a_cleaner() and has_eaten_a_load_at_most(self, who)

  // A step: this cleaner's half of the bite rules, which leaves the other's half to be taken.
  spec was = old self
  claim bit_by_the_rule(was, self, who, roll) and is_credited(was, self, who)
  claim records_its_visit(was, self, who, roll)
  claim leaves_the_rest_alone(was, self, who)
  claim audience(self) == audience(was)
  claim @crowd.is_one_to_a_cleaner()

  proof fish_are_listed_in_order()
  customer = @crowd.customer_of(who) else return
  :being_cleaned(_, eaten) = @crowd.place(customer) else return
  prove every fish: Fish { (@crowd.place(fish).cleaner() == who) == (fish == customer) }
  worker = @cleaner(who)
  if cheats(worker.hunger, worker.training, @crowd.line().size, roll) {
    @cleaners[Int(who)].swallow(:slime)
    @finish(who, customer, eaten, :nibbled)
  } else if @parasites.on(customer) == 0 {
    @finish(who, customer, eaten, :spotless)
  } else {
    @parasites.eat(who, customer)
    @cleaners[Int(who)].swallow(:parasite)
    @carry_on(who, customer, eaten + 1)
  }
}

fn Station.carry_on(edit self, who: Wrasse, customer: Fish, eaten: Int) {
  if @parasites.on(customer) == 0 {
    @finish(who, customer, eaten, :spotless)
  } else if @cleaner(who).is_full() {
    @finish(who, customer, eaten, :unfinished)
  } else {
    @crowd.put(customer, :being_cleaned(who, eaten))
  }
}

fn Station.finish(edit self, cleaner: Wrasse, customer: Fish, eaten: Int, ending: Ending) {
  witnesses = @crowd.line()
  @visits.push(Visit { day: @day, beat: @beat, cleaner, customer, eaten, ending, witnesses })
  @crowd.put(customer, :finished(cleaner, @beat))
}

// If this cleaner is free and has an appetite, it calls the first in line who trusts it, and whom
// the orders allow.
fn Station.call_next(edit self, who: Wrasse) {
  proved require every fish: Fish {
    if @orders.sent_to(fish) is some(chosen) { trusts(@visits, fish, chosen) }
  }

  // A step: this cleaner's call keeps the rules, and does no more than seat a fish that trusts it.
  claim calls_in_turn(old self, self, who) and obeys_orders(old self, self, who)
  claim identical(self, Station { ..old self, crowd: @crowd })
  claim every fish: Fish {
    @crowd.place(fish) == old @crowd.place(fish)
      or (old @crowd.place(fish) is :waiting(_, _)
        and trusts(@visits, fish, who)
        and @crowd.place(fish) == :being_cleaned(who, 0))
  }

  claim if old @crowd.is_one_to_a_cleaner() { @crowd.is_one_to_a_cleaner() }
  claim if old @is_ready_to_move_on() { @is_ready_to_move_on() }

  if not @is_available(who) { return }
  next = @crowd.line()
      .first_where(fish => trusts(@visits, fish, who) and @orders.allow_call(who, fish))
    else return
  @crowd.put(next, :being_cleaned(who, 0))
}

fn Station.is_available(self, who: Wrasse) -> Bool {
  @crowd.customer_of(who) is none and @cleaner(who).has_appetite()
}

// Once the calls are made, only an order can have left a fish in line with a cleaner that's
// available, and that it trusts.
fn Station.take_idle_notes(edit self) {
  // A step: only the notes on the fish in line change.
  spec was = old self
  claim identical(self, Station {
    ..was,
    orders: Orders { ..was.orders, idle_notes: @orders.idle_notes },
  })

  claim every who: Wrasse {
    every fish: Fish {
      @orders.kept_idle(who, fish)
        == if was.crowd.place(fish) is :waiting(_, _) {
          was.could_call(who, fish)
        } else {
          was.orders.kept_idle(who, fish)
        }
    }
  }

  for fish in Fish.all {
    if @crowd.place(fish) is not :waiting(_, _) { continue }
    @orders.idle_notes[Int(fish)] = [@could_call(:pip, fish), @could_call(:nori, fish)]
  }
}

fn Station.could_call(self, who: Wrasse, fish: Fish) -> Bool {
  @is_available(who) and trusts(@visits, fish, who)
}

fn Station.crowd_moved_on(self) -> Crowd {
  proved require @is_ready_to_move_on()

  // A step: each fish has gone to its next place, which keeps the day on schedule.
  claim never panics
  claim every fish: Fish { result.place(fish) == @next_place(fish) }
  claim if @crowd.is_one_to_a_cleaner() { result.is_one_to_a_cleaner() }
  claim every fish in Fish.all { is_in_time(result.place(fish), @parasites.on(fish), @beat) }

  var moved = @crowd
  for fish in Fish.all { moved.put(fish, @next_place(fish)) }
  moved
}

fn Station.next_place(self, fish: Fish) -> Place {
  may_rejoin = @gives_second_turns and @is_unfinished_local(fish)
  @crowd.place(fish).next(fish, trusts_either(@visits, fish), @beat, may_rejoin: may_rejoin)
}

// The rest of this file only serves the steps above.

// In the middle of a beat, some fish are still where they should have been at the one before.
spec fn Station.is_ready_to_move_on(self) -> Bool {
  1 <= @beat <= last_beat and every fish: Fish {
    is_in_time(@crowd.place(fish), @parasites.on(fish), @beat)
      or (@crowd.place(fish) is not :being_cleaned(_, _)
        and is_in_time(@crowd.place(fish), 0, @beat - 1))
  }
}

spec fn has_eaten_a_load_at_most(station: Station, who: Wrasse) -> Bool {
  every fish: Fish {
    if station.crowd.place(fish) is :being_cleaned(cleaner, eaten) and cleaner == who {
      eaten <= heaviest_load
    }
  }
}

// This is are_visits_recorded, for one cleaner's bite.
spec fn records_its_visit(before: Station, after: Station, who: Wrasse, roll: Roll) -> Bool {
  at = before.visits.size
  after.visits.starts_with(before.visits)
    and after.visits.size == at + visits_ended(before, who, roll)
    and if after.visits.size > at { is_true_record(after.visits[at], before, after, who, roll) }
}

// A bite touches only its own cleaner and customer, and with no customer nothing happens at all.
spec fn leaves_the_rest_alone(before: Station, after: Station, who: Wrasse) -> Bool {
  are_other_fish_alone = every fish: Fish {
    after.crowd.place(fish).cleaner() == before.crowd.place(fish).cleaner()
      and if not is_cleaning(before, who, fish) {
        after.crowd.place(fish) == before.crowd.place(fish)
          and after.parasites.on(fish) == before.parasites.on(fish)
      }
  }

  is_other_cleaner_alone = every other: Wrasse {
    other == who
      or (after.cleaner(other) == before.cleaner(other)
        and after.parasites.eaten_by(other) == before.parasites.eaten_by(other))
  }

  has_customer = any fish: Fish { is_cleaning(before, who, fish) }
  are_other_fish_alone and is_other_cleaner_alone and (has_customer or identical(after, before))
}

spec fn audience(station: Station) -> Int {
  Fish.all.count(fish => station.crowd.place(fish) is :waiting(_, _))
}
