// A whole game: ten days of lessons, business and sleep. Each move is ignored outside its phase.
import json { Json }
import ./attendance { beat_leaves_it_deserted, is_deserted }
import ./bite { follows_the_bite_rules }
import ./cast { Fish, Wrasse, cast_size }
import ./cleaner { Cleaner, Meal, Outcome, Skill }
import ./dawn { begin_day, is_dawn }
import ./dice { roll_at_plate, rolls_at }
import ./limits {
  beat_keeps_limits, dawn_keeps_limits, dusk_keeps_limits, has_room_for_a_day, has_room_for_nights,
  is_logbook_in_limits, wave_keeps_limits,
}
import ./logbook { Entry, first_health, write_entry }
import ./opinion { trusts }
import ./orders { Orders }
import ./shrimp { send_to_shrimp }
import ./soundness { are_counts_possible, are_orders_possible, is_clock_right, is_logbook_complete }
import ./station { Station, last_beat }
import ./temptation { Level, Roll }
import ./turns { beat_keeps_turns_fair, has_fair_turns }
import ./waiting { follows_the_line_rules, was_waved }

pub const last_day = 10
pub const plates_a_day = 3

pub type Phase = morning | open | evening | over

// The seed decides every roll of the dice, so reloading the page can't change a day's luck.
pub type Season {
  seed: u32,
  pub readonly phase: Phase = :morning,
  pub readonly plates_left: Int = plates_a_day,
  pub readonly station: Station = Station {},
  pub readonly logbook: List<Entry> = [],
}
  // 1. What a save is checked for. Every season keeps these, and soundness.stet spells them out.
  claim 0 <= @plates_left <= plates_a_day and 1 <= @station.day <= last_day
  // allow(slow-guard): the cast is always twelve.
  claim @station.crowd.is_one_to_a_cleaner()
  claim is_clock_right(@phase, @station)
  claim is_logbook_complete(@phase, @station.day, @logbook)
  claim are_counts_possible(@station, @logbook)
  claim are_orders_possible(@phase, @station)

  // 2. What every move promises. These compare two seasons, so no save is checked for them.
  // No move changes the luck.
  claim every method { @seed == old @seed }
  // No move changes or forgets a visit, or a day in the logbook.
  claim every method {
    @station.visits.starts_with(old @station.visits) and @logbook.starts_with(old @logbook)
  }
  // No move gives a fish a turn that it shouldn't have.
  claim every pub method {
    if has_fair_turns(old @station) { has_fair_turns(@station) }
  }
  // Once the station is deserted it stays so, and no move brings about a visit.
  claim every pub method {
    if is_deserted(old @station) {
      is_deserted(@station) and @station.visits == old @station.visits
    }
  }

  // 3. What only some moves may change. Each move's own claims say how.
  // Only a beat adds a visit, or a day to the logbook.
  claim every pub method except [tick, skip_to_dusk] {
    @station.visits == old @station.visits and @logbook == old @logbook
  }
  // Only a beat takes a parasite from a fish, or counts one to a cleaner.
  claim every pub method except [tick, skip_to_dusk] {
    @station.parasites.eaten == old @station.parasites.eaten and every fish: Fish {
      @station.parasites.on(fish) >= old @station.parasites.on(fish)
        and @station.parasites.removed_from(fish) == old @station.parasites.removed_from(fish)
    }
  }
  // Only a beat or a night moves the clock.
  claim every pub method except [tick, skip_to_dusk, sleep] {
    @station.day == old @station.day and @station.beat == old @station.beat
  }
  // Only those, a wave or a send can move a fish.
  claim every pub method except [tick, skip_to_dusk, sleep, wave_forward, send] {
    @station.crowd == old @station.crowd
  }
  // A wave, a snack or a morning's move leaves the orders as they stand.
  claim every pub method except [tick, skip_to_dusk, sleep, send, send_to_either, set_break] {
    @station.orders == old @station.orders
  }
  // A plate is only spent on a lesson or a snack, and none comes back until the next day.
  claim every pub method except [teach, give_snack] {
    @plates_left == (if @station.day == old @station.day { old @plates_left } else { plates_a_day })
  }
  // Only the player changes the switch for second turns, so it lasts from day to day.
  claim every pub method except [set_second_turns] {
    @station.gives_second_turns == old @station.gives_second_turns
  }

pub Phase is Json
pub Season is Json

pub fn Season.new(seed: u32) -> Season {
  claim never panics
  claim is_dawn(result.station) and result.station.visits.is_empty()
  claim has_fair_turns(result.station) and not result.station.gives_second_turns

  var season = Season { seed }
  season.dawn()
  season
}

pub fn Season.health(self) -> [Level; cast_size] {
  @logbook.last()?.health else [Level(first_health); cast_size]
}

pub fn Season.can_teach(self) -> Bool { @phase == :morning and @plates_left > 0 }

pub fn Season.teach(edit self, who: Wrasse, skill: Skill, outcome: Outcome) {
  claim never panics
  claim identical(self, old self) or @plates_left == old @plates_left - 1

  if not @can_teach() { return }
  @plates_left -= 1
  @station.cleaners[Int(who)].learn(who, skill, outcome)
}

// The roll for the next mouthful from the next plate.
pub fn Season.lesson_roll(self, flakes_eaten: Int) -> Roll {
  roll_at_plate(@seed, @station.day, @plates_left, flakes_eaten)
}

pub fn Season.choose_meal(edit self, who: Wrasse, meal: Meal) {
  claim never panics

  if @phase == :morning { @station.cleaners[Int(who)].meal = meal }
}

pub fn Season.open(edit self) {
  claim never panics

  if @phase != :morning { return }
  @phase = :open
  for edit cleaner in @station.cleaners { cleaner.hunger = cleaner.hunger_after_breakfast() }
}

pub fn Season.wave_forward(edit self, fish: Fish) {
  claim never panics
  claim if @phase == :open {
    was_waved(old @station.crowd, @station.crowd, fish)
  } else {
    identical(self, old self)
  }

  if @phase != :open { return }
  @station.crowd.wave_forward(fish)
  proof wave_keeps_limits(@logbook, old @station, @station)
}

pub fn Season.send(edit self, fish: Fish, who: Wrasse) {
  claim never panics

  spec was = old @station
  claim if @phase == :open
      and was.crowd.place(fish) is :waiting(_, _)
      and trusts(was.visits, fish, who) {
    was_waved(was.crowd, @station.crowd, fish) and has_new_order(was, @station, fish, who)
  } else {
    identical(self, old self)
  }

  claim @phase == old @phase

  if @phase != :open or not @station.can_send(fish, who) { return }
  @station.crowd.wave_forward(fish)
  @station.orders.sent[Int(fish)] = who
  proof wave_keeps_limits(@logbook, was, @station)
}

pub fn Season.send_to_either(edit self, fish: Fish) {
  claim never panics
  claim has_new_order(old @station, @station, fish, none) and @phase == old @phase

  @station.orders.sent[Int(fish)] = none
}

// This fish has this order, and nothing else has changed, except perhaps the line.
spec fn has_new_order(before: Station, after: Station, fish: Fish, order: Wrasse?) -> Bool {
  orders = Orders { ..before.orders, sent: after.orders.sent }
  identical(after, Station { ..before, crowd: after.crowd, orders }) and every other: Fish {
    orders.sent_to(other) == (if other == fish { order } else { before.orders.sent_to(other) })
  }
}

pub fn Season.set_break(edit self, who: Wrasse, is_on_break: Bool) {
  claim never panics

  spec was = old @station
  claim identical(@station, Station { ..was, orders: @station.orders }) and @phase == old @phase
  claim @station.orders == Orders { ..was.orders, breaks: @station.orders.breaks }
  claim every other: Wrasse {
    is_told = @phase == :open and other == who
    @station.orders.is_on_break(other)
      == (if is_told { is_on_break } else { was.orders.is_on_break(other) })
  }

  if @phase == :open { @station.orders.breaks[Int(who)] = is_on_break }
}

pub fn Season.set_second_turns(edit self, is_on: Bool) {
  claim never panics
  claim if @phase == :open {
    identical(@station, Station { ..old @station, gives_second_turns: is_on })
  } else {
    identical(self, old self)
  }

  claim @phase == old @phase

  if @phase == :open { @station.gives_second_turns = is_on }
}

// While the station is open, the plates that are left are the snacks.
pub fn Season.give_snack(edit self, who: Wrasse) {
  claim never panics

  // It costs a plate and takes 20 off one cleaner's hunger, or else it's refused and kept.
  spec was = old @station
  claim identical(@station, Station { ..was, cleaners: @station.cleaners }) and @phase == old @phase
  claim if @phase == :open and old @plates_left > 0 and was.cleaner(who).hunger >= 12 {
    @plates_left == old @plates_left - 1 and every other: Wrasse {
      (before, after) = (was.cleaner(other), @station.cleaner(other))
      after.hunger == max(before.hunger - (if other == who { 20 } else { 0 }), 0)
        and after == Cleaner { ..before, hunger: after.hunger }
    }
  } else {
    identical(self, old self)
  }

  if @phase != :open or @plates_left == 0 or not @station.cleaner(who).has_appetite() { return }
  @plates_left -= 1
  @station.cleaners[Int(who)].swallow(:snack)
}

pub fn Season.tick(edit self) {
  claim never panics

  // While the station is open, each call is one beat, which keeps the rules that bite.stet and
  // waiting.stet spell out.
  spec was = old self
  spec rolls = rolls_at(was.seed, was.station.day, was.station.beat + 1)
  claim if was.phase == :open {
    is_one_beat_on(was, self)
      and follows_the_bite_rules(was.station, @station, rolls, @phase == :evening)
      and follows_the_line_rules(was.station, @station)
  } else {
    identical(self, was)
  }

  // A break lasts until dusk.
  claim if @phase == :open { @station.orders.breaks == was.station.orders.breaks }

  if @phase != :open { return }
  health_at_dawn = @health()
  @station.tick(rolls_at(@seed, @station.day, @station.beat + 1))
  proof beat_keeps_limits(was.station, @station, rolls)
  prove is_logbook_in_limits(@logbook, @station)
  proof beat_keeps_turns_fair(was.station, @station, rolls)
  proof beat_leaves_it_deserted(was.station, @station, rolls)
  if @station.crowd.has_dispersed() {
    spec at_closing = @station
    @phase = :evening
    @station.orders.breaks = [false; 2]
    send_to_shrimp(edit @station.parasites, @station.crowd)
    proof dusk_keeps_limits(@logbook, at_closing, @station)
    @logbook.push(write_entry(@station, health_at_dawn))
  }
}

// Dusk comes as soon as everyone has gone, and the day is then written up.
spec fn is_one_beat_on(before: Season, after: Season) -> Bool {
  is_dusk = after.station.crowd.has_dispersed()
  after.station.day == before.station.day
    and after.station.beat == before.station.beat + 1
    and after.phase == (if is_dusk { Phase.evening } else { Phase.open })
    and after.logbook.size == before.logbook.size + (if is_dusk { 1 } else { 0 })
}

pub fn Season.skip_to_dusk(edit self) {
  claim same as Season.watch_to_dusk
  claim terminates
  claim never panics
  claim if old @phase == :open {
    @phase == :evening and @station.day == old @station.day
  } else {
    identical(self, old self)
  }

  while @phase == :open {
    decreases last_beat - @station.beat

    @tick()
  }
}

// Skipping has to be just these beats, so that all that's claimed of a beat holds of it too.
fn Season.watch_to_dusk(edit self) {
  while @phase == :open { @tick() }
}

pub fn Season.sleep(edit self) {
  claim never panics
  claim if old @phase == :evening and old @station.day < last_day {
    is_dawn(@station) and @station.day == old @station.day + 1 and @station.beat == 0
  } else {
    @station == old @station
  }

  if @phase != :evening { return }
  if @station.day == last_day {
    @phase = :over
    return
  }

  for who in Wrasse.all { @station.cleaners[Int(who)].sleep(who) }
  @phase = :morning
  @plates_left = plates_a_day
  @station.day += 1
  @station.beat = 0
  @station.orders = Orders {}
  @dawn()
}

fn Season.dawn(edit self) {
  proved require @phase == :morning and has_room_for_a_day(@station, @station.day)
  proved require has_room_for_nights(@station.parasites, last_day - @station.day + 1)

  begin_day(edit @station, @seed)
  proof dawn_keeps_limits(@logbook, old @station, @station)
}
