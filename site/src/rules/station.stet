// The station at work, one beat at a time.
import json { Json }
import ./cast { Fish, Wrasse }
import ./cleaner { Cleaner }
import ./crowd { Crowd, closing_beat, traveler_patience }
import ./opinion { Ending, Visit, trusts, trusts_either }
import ./parasites { Parasites }
import ./temptation { Roll, cheats }

pub data Station {
  day: Int = 1,
  beat: Int = 0,
  cleaners: [Cleaner; 2] = [Cleaner {}; 2],
  crowd: Crowd = Crowd {},
  parasites: Parasites = Parasites(),
  visits: List<Visit> = [],
}

pub Station is Json

pub fn Station.cleaner(self, who: Wrasse) -> Cleaner { @cleaners[Int(who)] }

// `rolls` has one for each cleaner.
pub fn Station.tick(edit self, rolls: [Roll; 2]) {
  // The past is never rewritten.
  claim @visits.starts_with(old @visits)

  // A visit is recorded for the fish that had it, and is seen by just those who were in line.
  claim every i in (old @visits.size)..@visits.size { was_witnessed(@visits[i], old @crowd) }

  // The customers lose as many parasites as the cleaners eat.
  claim @parasites.in_play() == old @parasites.in_play()

  // Only a fish that's being cleaned loses any, and then just one.
  claim every fish: Fish {
    @parasites.on(fish) == old @parasites.on(fish)
      or (@parasites.on(fish) == old @parasites.on(fish) - 1
        and old @crowd.place(fish) is :being_cleaned(_, _))
  }

  @beat += 1
  @work(:pip, rolls[0])
  @work(:nori, rolls[1])

  // They take turns at having the first pick.
  (first, second) = if @beat % 2 == 0 {
    (Wrasse.pip, Wrasse.nori)
  } else {
    (Wrasse.nori, Wrasse.pip)
  }

  @call_next(first)
  @call_next(second)
  @crowd = @crowd_moved_on()
  @cleaners[0].grow_hungry(:pip)
  @cleaners[1].grow_hungry(:nori)
}

spec fn was_witnessed(visit: Visit, crowd: Crowd) -> Bool {
  (crowd.place(visit.customer) is :being_cleaned(cleaner, _) and cleaner == visit.cleaner)
    and every fish: Fish {
      visit.witnesses.has(fish) == (crowd.place(fish) is :waiting(_, _))
    }
}

// A cleaner that has a customer takes one mouthful, which is either a parasite or slime.
fn Station.work(edit self, who: Wrasse, roll: Roll) {
  spec was = old self
  spec mood = was.cleaner(who)
  spec is_tempted = cheats(mood.hunger, mood.training, was.crowd.line().size, roll)

  // Whoever the customer is, it's nibbled just when the rule says so, and otherwise it's cleaned.
  claim if was.crowd.customer_of(who) is some(fish)
      and was.crowd.place(fish) is :being_cleaned(_, _) {
    is_tempted == (@visits.size > was.visits.size and @visits[@visits.size - 1].ending == :nibbled)
      and @parasites.on(fish) == max(was.parasites.on(fish) - (if is_tempted { 0 } else { 1 }), 0)
  } else {
    identical(self, was)
  }

  claim @parasites.in_play() == was.parasites.in_play()

  customer = @crowd.customer_of(who) else return
  :being_cleaned(_, eaten) = @crowd.place(customer) else return
  worker = @cleaner(who)
  if cheats(worker.hunger, worker.training, @crowd.line().size, roll) {
    @cleaners[Int(who)].swallow(:slime)
    @finish(who, customer, eaten, :nibbled)
  } else if @parasites.on(customer) == 0 {
    @finish(who, customer, eaten, :spotless)
  } else {
    @parasites.eat(who, customer)
    @cleaners[Int(who)].swallow(:parasite)
    @carry_on(who, customer, eaten + 1)
  }
}

fn Station.carry_on(edit self, who: Wrasse, customer: Fish, eaten: Int) {
  if @parasites.on(customer) == 0 {
    @finish(who, customer, eaten, :spotless)
  } else if @cleaner(who).is_full() {
    @finish(who, customer, eaten, :unfinished)
  } else {
    @crowd.put(customer, :being_cleaned(who, eaten))
  }
}

fn Station.finish(edit self, cleaner: Wrasse, customer: Fish, eaten: Int, ending: Ending) {
  witnesses = @crowd.line()
  @visits.push(Visit { day: @day, beat: @beat, cleaner, customer, eaten, ending, witnesses })
  @crowd.put(customer, :finished(cleaner, @beat))
}

// The first in line who trusts this cleaner steps up, if it's free and has an appetite.
fn Station.call_next(edit self, who: Wrasse) {
  // No fish is ever handed to a cleaner that it distrusts.
  claim every fish: Fish {
    @crowd.place(fish) == old @crowd.place(fish) or trusts(@visits, fish, who)
  }

  claim identical(self, Station { ..old self, crowd: @crowd })

  if @crowd.customer_of(who) is not none or not @cleaner(who).wants_work() { return }
  next = @crowd.line().first_where(fish => trusts(@visits, fish, who)) else return
  @crowd.put(next, :being_cleaned(who, 0))
}

fn Station.crowd_moved_on(self) -> Crowd {
  // No local who trusts either cleaner loses its place in line before closing time.
  claim every fish: Fish {
    if fish.kind == :local
        and @crowd.place(fish) is :waiting(_, _)
        and trusts_either(@visits, fish)
        and @beat < closing_beat {
      result.place(fish) == @crowd.place(fish)
    }
  }

  // No traveler stays in line once its patience is up.
  claim every fish: Fish {
    if fish.kind == :traveler and result.place(fish) is :waiting(since, _) {
      @beat - since < traveler_patience
    }
  }

  var moved = @crowd
  for fish in Fish.all {
    moved.put(fish, @crowd.place(fish).next(fish, trusts_either(@visits, fish), @beat))
  }

  moved
}
