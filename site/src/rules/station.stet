// The station at work, one beat at a time.
import json { Json }
import ./bite {
  are_others_untouched, are_visits_recorded, bit_by_the_rule, is_cleaning, is_credited, is_tempted,
  is_true_record, visits_ended,
}
import ./cast { Fish, Wrasse }
import ./cleaner { Cleaner }
import ./crowd { Crowd, Place, closing_beat }
import ./limits { are_visits_in_limits }
import ./opinion { Ending, Visit, trusts, trusts_either }
import ./orders { Orders }
import ./parasites { Load, Parasites, heaviest_load }
import ./temptation { Roll, cheats }
import ./turns { is_left_unfinished }
import ./waiting {
  calls_in_turn, is_blamed_fairly, keeps_its_order, moves_for_its_own_reasons, obeys_orders,
}

// A fish that's called at closing time with the heaviest load swims off at this beat. Nothing stops
// a day here, and the proofs show that none gets further.
pub const last_beat = 61

pub data Station {
  day: Int = 1,
  beat: Int = 0,
  cleaners: [Cleaner; 2] = [Cleaner {}; 2],
  crowd: Crowd = Crowd {},
  parasites: Parasites = Parasites(),
  visits: List<Visit> = [],
  orders: Orders = Orders {},
  gives_second_turns: Bool = false,
}

pub Station is Json

pub fn Station.cleaner(self, who: Wrasse) -> Cleaner { @cleaners[Int(who)] }

pub fn Station.can_send(self, fish: Fish, who: Wrasse) -> Bool {
  @crowd.place(fish) is :waiting(_, _) and trusts(@visits, fish, who)
}

// Whether this is a local that has had just one visit today, and was left unfinished.
pub fn Station.is_owed_a_turn(self, fish: Fish) -> Bool {
  claim result == is_left_unfinished(self, fish)

  today = @visits.filter(visit => visit.day == @day and visit.customer == fish)
  fish.kind == :local and today.size == 1 and today[0].ending == :unfinished
}

// A fish is only sent while it's in line, and to a cleaner that it trusts.
pub spec fn Station.are_orders_valid(self) -> Bool {
  every fish in Fish.all {
    if @orders.sent_to(fish) is some(who) { @can_send(fish, who) }
  }
}

// Everyone will have gone by the last beat, wherever they are now.
pub spec fn Station.is_on_schedule(self) -> Bool {
  0 <= @beat <= last_beat
    and every fish in Fish.all { is_in_time(@crowd.place(fish), @parasites.on(fish), @beat) }
}

spec fn is_in_time(place: Place, load: Load, now: Int) -> Bool {
  match place {
    :due(beat) => now < beat < closing_beat
    :waiting(since, _) => 0 <= since <= now < closing_beat
    :being_cleaned(_, _) => now + max(load, 1) < last_beat
    :finished(_, beat) => beat == now and now < last_beat
    :away | :elsewhere | :gone(_, _) => true
  }
}

// `rolls` has one for each cleaner.
pub fn Station.tick(edit self, rolls: [Roll; 2]) {
  proved require @crowd.is_one_to_a_cleaner() and @is_on_schedule() and @beat < last_beat
  proved require are_visits_in_limits(self)

  // The past is never rewritten.
  claim @visits.starts_with(old @visits)

  // Season.tick passes these on to the page.
  claim bit_by_the_rule(old self, self, :pip, rolls[0])
  claim bit_by_the_rule(old self, self, :nori, rolls[1])
  claim is_credited(old self, self, :pip) and is_credited(old self, self, :nori)
  claim are_visits_recorded(old self, self, rolls) and are_others_untouched(old self, self, false)
  claim every fish: Fish { moves_for_its_own_reasons(old self, self, fish) }
  claim calls_in_turn(old self, self, :pip)
  claim calls_in_turn(old self, self, :nori)
  claim every who: Wrasse { obeys_orders(old self, self, who) }
  claim every fish: Fish { keeps_its_order(old self, self, fish) }
  claim every who: Wrasse {
    every fish: Fish { is_blamed_fairly(old self, self, who, fish) }
  }

  claim @orders.breaks == old @orders.breaks and @gives_second_turns == old @gives_second_turns
  claim @day == old @day and @beat == old @beat + 1
  claim @crowd.is_one_to_a_cleaner() and @is_on_schedule()

  @beat += 1
  @take_bites(rolls)
  @end_lapsed_orders()  // A fish that has just lost its trust can go to the other cleaner at once.
  @move_line()
  @end_lapsed_orders()  // Some have left the line.
  @cleaners[0].grow_hungry(:pip)
  @cleaners[1].grow_hungry(:nori)
}

// The first half of a beat.
fn Station.take_bites(edit self, rolls: [Roll; 2]) {
  proved require @crowd.is_one_to_a_cleaner() and are_visits_in_limits(self)

  spec was = old self
  claim bit_by_the_rule(was, self, :pip, rolls[0])
  claim bit_by_the_rule(was, self, :nori, rolls[1])
  claim is_credited(was, self, :pip)
  claim is_credited(was, self, :nori)
  claim are_visits_recorded(was, self, rolls)
  claim @visits.starts_with(was.visits)

  // Nothing happens to those who aren't being cleaned, or to an idle cleaner.
  claim every fish: Fish {
    if was.crowd.place(fish) is not :being_cleaned(_, _) {
      @crowd.place(fish) == was.crowd.place(fish) and @parasites.on(fish) == was.parasites.on(fish)
    }
  }

  claim every fish: Fish {
    @crowd.place(fish).cleaner() == was.crowd.place(fish).cleaner()
  }

  claim every who: Wrasse {
    @cleaner(who) == was.cleaner(who) or any fish: Fish { was.crowd.place(fish).cleaner() == who }
  }

  claim @crowd.is_one_to_a_cleaner() and @day == was.day and @beat == was.beat
  claim @orders == was.orders and @gives_second_turns == was.gives_second_turns

  @work(:pip, rolls[0])

  // Pip's bite makes no difference to Nori's.
  spec between = self
  prove is_tempted(between, :nori, rolls[1]) == is_tempted(was, :nori, rolls[1])
  prove visits_ended(between, :nori, rolls[1]) == visits_ended(was, :nori, rolls[1])
  @work(:nori, rolls[1])
}

// A fish's order lasts for as long as it could still be given.
fn Station.end_lapsed_orders(edit self) {
  spec was = old self
  claim identical(self, Station { ..was, orders: Orders { ..was.orders, sent: @orders.sent } })
  claim every fish: Fish { keeps_its_order(was, self, fish) }

  for at, fish in Fish.all {
    invariant every other: Fish {
      if Int(other) < at {
        keeps_its_order(was, self, other)
      } else {
        @orders.sent_to(other) == was.orders.sent_to(other)
      }
    }

    if @orders.sent_to(fish) is some(who) and not @can_send(fish, who) {
      @orders.sent[Int(fish)] = none
    }
  }
}

// The second half of a beat, in which free cleaners call customers, and others come and go.
fn Station.move_line(edit self) {
  proved require @crowd.is_one_to_a_cleaner() and @is_ready_to_move_on()
  proved require @are_orders_valid()

  spec was = old self
  claim identical(self, Station { ..was, crowd: @crowd, orders: @orders })
  claim @orders.sent == was.orders.sent and @orders.breaks == was.orders.breaks
  claim @crowd.is_one_to_a_cleaner() and @is_on_schedule()

  // Whoever has just had a bite taken stays in the chair.
  claim every fish: Fish {
    if was.crowd.place(fish) is :being_cleaned(_, _) { @crowd.place(fish) == was.crowd.place(fish) }
  }

  claim every fish: Fish {
    if was.crowd.place(fish) is :finished(_, beat) and beat == @beat {
      @crowd.place(fish) == was.crowd.place(fish)
    }
  }

  claim every fish: Fish { moves_for_its_own_reasons(was, self, fish) }
  claim every who: Wrasse { calls_in_turn(was, self, who) }
  claim every who: Wrasse { obeys_orders(was, self, who) }
  claim every who: Wrasse {
    every fish: Fish { is_blamed_fairly(was, self, who, fish) }
  }

  // They take turns at having the first pick.
  (first, second) = if @beat % 2 == 0 {
    (Wrasse.pip, Wrasse.nori)
  } else {
    (Wrasse.nori, Wrasse.pip)
  }

  @call_next(first)
  @call_next(second)
  @note_idlers()

  // The calls and the notes are settled here, since nobody takes a chair as the crowd moves on.
  spec called = self
  prove every who: Wrasse { calls_in_turn(was, called, who) }
  prove every who: Wrasse {
    every fish: Fish {
      if called.crowd.place(fish) is :waiting(_, _) {
        called.orders.kept_idle(who, fish) == called.could_call(who, fish)
      }
    }
  }

  @crowd = @crowd_moved_on()
  prove every fish: Fish {
    if was.crowd.place(fish) is :waiting(_, _) and @crowd.place(fish) is :gone(_, _) {
      called.crowd.place(fish) is :waiting(_, _)
    }
  }

  prove every fish: Fish {
    if was.crowd.place(fish) is :waiting(_, _) {
      @crowd.place(fish).cleaner() == called.crowd.place(fish).cleaner()
    }
  }
}

// A cleaner that has a customer takes one mouthful, which is either a parasite or slime.
fn Station.work(edit self, who: Wrasse, roll: Roll) {
  proved require @crowd.is_one_to_a_cleaner()
  proved require every fish: Fish {
    if @crowd.place(fish) is :being_cleaned(cleaner, eaten) and cleaner == who {
      eaten <= heaviest_load
    }
  }

  spec was = old self
  claim if every fish: Fish { not is_cleaning(was, who, fish) } { identical(self, was) }
  claim bit_by_the_rule(was, self, who, roll) and is_credited(was, self, who)
  claim @visits.starts_with(was.visits)
    and @visits.size == was.visits.size + visits_ended(was, who, roll)
  claim if @visits.size > was.visits.size {
    is_true_record(@visits[was.visits.size], was, self, who, roll)
  }

  // The other cleaner and the audience are as they were.
  claim every other: Wrasse {
    other == who
      or (@cleaner(other) == was.cleaner(other)
        and @parasites.eaten_by(other) == was.parasites.eaten_by(other))
  }

  claim Fish.all.count(fish => @crowd.place(fish) is :waiting(_, _))
    == Fish.all.count(fish => was.crowd.place(fish) is :waiting(_, _))

  // The visit either ends or gets a parasite nearer to its end, and nobody else is touched.
  claim every fish: Fish {
    if was.crowd.place(fish) is :being_cleaned(worker, eaten) and worker == who {
      @crowd.place(fish) == :finished(who, @beat)
        or (@crowd.place(fish) is :being_cleaned(cleaner, now_eaten)
          and cleaner == who
          and now_eaten == eaten + 1
          and 0 < @parasites.on(fish) < was.parasites.on(fish))
    } else {
      @crowd.place(fish) == was.crowd.place(fish) and @parasites.on(fish) == was.parasites.on(fish)
    }
  }

  claim every fish: Fish {
    @crowd.place(fish).cleaner() == was.crowd.place(fish).cleaner()
  }

  claim @crowd.is_one_to_a_cleaner()

  prove every fish: Fish { Fish.all[Int(fish)] == fish }
  customer = @crowd.customer_of(who) else return
  :being_cleaned(_, eaten) = @crowd.place(customer) else return
  prove every fish: Fish { (@crowd.place(fish).cleaner() == who) == (fish == customer) }
  worker = @cleaner(who)
  if cheats(worker.hunger, worker.training, @crowd.line().size, roll) {
    @cleaners[Int(who)].swallow(:slime)
    @finish(who, customer, eaten, :nibbled)
  } else if @parasites.on(customer) == 0 {
    @finish(who, customer, eaten, :spotless)
  } else {
    @parasites.eat(who, customer)
    @cleaners[Int(who)].swallow(:parasite)
    @carry_on(who, customer, eaten + 1)
  }
}

fn Station.carry_on(edit self, who: Wrasse, customer: Fish, eaten: Int) {
  if @parasites.on(customer) == 0 {
    @finish(who, customer, eaten, :spotless)
  } else if @cleaner(who).is_full() {
    @finish(who, customer, eaten, :unfinished)
  } else {
    @crowd.put(customer, :being_cleaned(who, eaten))
  }
}

fn Station.finish(edit self, cleaner: Wrasse, customer: Fish, eaten: Int, ending: Ending) {
  witnesses = @crowd.line()
  @visits.push(Visit { day: @day, beat: @beat, cleaner, customer, eaten, ending, witnesses })
  @crowd.put(customer, :finished(cleaner, @beat))
}

// If this cleaner is free and has an appetite, it calls the first in line who trusts it, and whom
// the orders allow.
fn Station.call_next(edit self, who: Wrasse) {
  proved require every fish: Fish {
    if @orders.sent_to(fish) is some(chosen) { trusts(@visits, fish, chosen) }
  }

  claim calls_in_turn(old self, self, who) and obeys_orders(old self, self, who)
  claim identical(self, Station { ..old self, crowd: @crowd })
  claim every fish: Fish {
    @crowd.place(fish) == old @crowd.place(fish)
      or (old @can_send(fish, who) and @crowd.place(fish) == :being_cleaned(who, 0))
  }

  claim if old @crowd.is_one_to_a_cleaner() { @crowd.is_one_to_a_cleaner() }
  claim if old @is_ready_to_move_on() { @is_ready_to_move_on() }

  if not @is_available(who) { return }
  next = @crowd.line()
      .first_where(fish => trusts(@visits, fish, who) and @orders.allow_call(who, fish))
    else return
  @crowd.put(next, :being_cleaned(who, 0))
}

fn Station.is_available(self, who: Wrasse) -> Bool {
  @crowd.customer_of(who) is none and @cleaner(who).wants_work()
}

// Once the calls are made, only an order can have left a fish in line with a cleaner that's
// available, and that it trusts.
fn Station.note_idlers(edit self) {
  spec was = old self
  claim identical(self, Station { ..was, orders: Orders { ..was.orders, idlers: @orders.idlers } })
  claim every who: Wrasse {
    every fish: Fish {
      @orders.kept_idle(who, fish)
        == if was.crowd.place(fish) is :waiting(_, _) {
          was.could_call(who, fish)
        } else {
          was.orders.kept_idle(who, fish)
        }
    }
  }

  for fish in Fish.all {
    if @crowd.place(fish) is not :waiting(_, _) { continue }
    @orders.idlers[Int(fish)] = [@could_call(:pip, fish), @could_call(:nori, fish)]
  }
}

fn Station.could_call(self, who: Wrasse, fish: Fish) -> Bool {
  @is_available(who) and trusts(@visits, fish, who)
}

// In the middle of a beat, some fish are still where they should have been at the one before.
spec fn Station.is_ready_to_move_on(self) -> Bool {
  1 <= @beat <= last_beat and every fish: Fish {
    is_in_time(@crowd.place(fish), @parasites.on(fish), @beat)
      or (@crowd.place(fish) is not :being_cleaned(_, _)
        and is_in_time(@crowd.place(fish), 0, @beat - 1))
  }
}

fn Station.crowd_moved_on(self) -> Crowd {
  proved require @is_ready_to_move_on()
  claim never panics
  claim every fish: Fish { result.place(fish) == @next_place(fish) }
  claim if @crowd.is_one_to_a_cleaner() { result.is_one_to_a_cleaner() }
  claim every fish in Fish.all { is_in_time(result.place(fish), @parasites.on(fish), @beat) }

  var moved = @crowd
  for fish in Fish.all { moved.put(fish, @next_place(fish)) }
  moved
}

fn Station.next_place(self, fish: Fish) -> Place {
  may_rejoin = @gives_second_turns and @is_owed_a_turn(fish)
  @crowd.place(fish).next(fish, trusts_either(@visits, fish), @beat, may_rejoin: may_rejoin)
}
