// A plain model of hunger, training, the line and its orders, second turns, the nights, health and
// the logbook. It watches the fish, has its own figures, and never reads the visits.
import random
import ./cast { Fish, Wrasse }
import ./cleaner { Cleaner, Meal, Outcome, Skill }
import ./logbook { Entry }
import ./season { Season }
import ./station { Station }

data Pupil { hunger: Int = 80, skills: [Int; 2] = [0; 2], meal: Meal = :light }

data Model {
  pupils: [Pupil; 2] = [Pupil {}; 2],
  plates: Int = 3,
  line: List<Fish> = [],
  sent: Map<Fish, Wrasse> = Map(),
  breaks: [Bool; 2] = [false; 2],
  gives_second_turns: Bool = false,
  rejoined: List<Fish> = [],
  opinions: [[Int; 2]; 12] = [[0; 2]; 12],
  health: [Int; 12] = [50; 12],
  spotless: List<Fish> = [],
  unfinished: List<Fish> = [],
  nibbled: List<Fish> = [],
  eaten: Int = 0,
}

fn Model.teach(edit self, who: Wrasse, skill: Skill, outcome: Outcome) {
  if @plates == 0 { return }
  @plates -= 1
  gains = if who == :pip { [20, 15, 15, 0, -5] } else { [16, 12, 12, 0, -4] }
  edit learned = @pupils[Int(who)].skills[Int(skill)]
  learned = (learned + gains[Int(outcome)]).clamp(0, 100)
}

fn Model.open(edit self) {
  for edit pupil in @pupils { pupil.hunger = max(pupil.hunger - 20 * Int(pupil.meal), 0) }
}

fn Model.wave(edit self, fish: Fish) {
  @line.remove(@line.find(fish) else return)
  @line.insert(0, fish)
}

fn Model.trusts(self, fish: Fish, who: Wrasse) -> Bool {
  @opinions[Int(fish)][Int(who)] > (if fish.kind == :local { -30 } else { -20 })
}

fn Model.send(edit self, fish: Fish, who: Wrasse) {
  if not @line.has(fish) or not @trusts(fish, who) { return }
  @wave(fish)
  @sent[fish] = who
}

fn Model.snack(edit self, who: Wrasse) {
  hunger = @pupils[Int(who)].hunger
  if @plates == 0 or hunger < 12 { return }
  @plates -= 1
  @pupils[Int(who)].hunger = max(hunger - 20, 0)
}

fn Model.expect_calls(edit self, before: Station, after: Station) {
  for fish, who in copy @sent {
    if not @trusts(fish, who) { _ = @sent.swap_remove(fish) }
  }

  for who in (if after.beat % 2 == 0 { [Wrasse.pip, :nori] } else { [Wrasse.nori, :pip] }) {
    is_busy = before.crowd.places.any(place => place.cleaner() == who)
    can_call = not is_busy and @pupils[Int(who)].hunger >= 12 and not @breaks[Int(who)]
    next =
      @line.first_where(it => can_call and @trusts(it, who) and (@sent.get(it) else who) == who)
    expect next == Fish.all.first_where(it => after.crowd.place(it) == :being_cleaned(who, 0))
    @line.retain(fish => fish != next)
  }
}

// A fish leaves the chair on the beat after its visit, for the line or for home.
fn Model.expect_farewells(edit self, before: Station, after: Station) {
  for fish in Fish.all {
    if before.crowd.place(fish) is not :finished(_, _) { continue }
    is_owed = fish.kind == :local and @unfinished.has(fish) and not @rejoined.has(fish)
    if @gives_second_turns and is_owed and after.beat < 48 {
      @rejoined.push(fish)
      expect after.crowd.line().has(fish)
    } else {
      expect after.crowd.place(fish) == :gone(:served, after.beat)
    }
  }
}

fn Model.watch_beat(edit self, before: Station, after: Station) {
  @expect_farewells(before, after)
  for fish in Fish.all {
    :being_cleaned(who, _) = before.crowd.place(fish) else continue
    taken = before.parasites.on(fish) - after.parasites.on(fish)
    @eaten += taken
    edit pupil = @pupils[Int(who)]
    pupil.hunger = max(pupil.hunger - (if taken == 0 { 12 } else { 4 }), 0)
    if taken == 0 {
      @nibbled.push(fish)
      @judge(who, fish, -20, -6)
    } else if after.parasites.on(fish) == 0 {
      @spotless.push(fish)
      @judge(who, fish, 20, 5)
    } else if @pupils[Int(who)].hunger == 0 {
      @unfinished.push(fish)
      @judge(who, fish, 6, 1)
    }
  }

  @expect_calls(before, after)
  for i, edit pupil in @pupils { pupil.hunger = min(pupil.hunger + [2, 1][i], 100) }
  waiting = Fish.all.filter(fish => after.crowd.place(fish) is :waiting(_, _))
  @line = @line.filter(fish => waiting.has(fish)) + waiting.filter(fish => not @line.has(fish))
  @sent.retain((fish, _) => waiting.has(fish))
  if after.crowd.places.all(it => it is :away | :elsewhere | :gone(_, _)) { @breaks = [false; 2] }
}

fn Model.judge(edit self, who: Wrasse, customer: Fish, felt: Int, seen: Int) {
  for fish in Fish.all {
    worth = if fish == customer { felt } else if @line.has(fish) { seen } else { 0 }
    edit opinion = @opinions[Int(fish)][Int(who)]
    opinion = (opinion + worth).clamp(-100, 100)
  }
}

// What a night with this many parasites does to a fish's health.
const recovery: [Int; 13] = [6, 4, 2, -1, -2, -3, -4, -5, -6, -7, -8, -9, -10]

fn Model.expect_entry(edit self, entry: Entry, station: Station) {
  present = Fish.all.filter(fish => fish.first_day <= station.day)
  for fish in present {
    change = recovery[station.parasites.on(fish)] - (if @nibbled.has(fish) { 3 } else { 0 })
    @health[Int(fish)] = (@health[Int(fish)] + change).clamp(0, 100)
  }

  // Each fish wants one turn, or two if it lined up again, and goes elsewhere if it misses one.
  missed = present.size + @rejoined.size - @spotless.size - @unfinished.size - @nibbled.size
  expect (entry.spotless, entry.unfinished, entry.nibbled)
    == (@spotless.size, @unfinished.size, @nibbled.size)
  expect (entry.day, entry.went_elsewhere, entry.eaten) == (station.day, missed, @eaten)
  expect entry.reputation == @opinions.sum(both => max((both[0] + both[1]) / 2, 0)) / 12
  expect Fish.all.all(fish => entry.health[Int(fish)] == @health[Int(fish)])
  expect entry.reef_health() == present.sum(fish => @health[Int(fish)]) / present.size
}

fn Model.sleep(edit self) {
  for i, edit pupil in @pupils {
    pupil.hunger = min(pupil.hunger + 50, 100)
    for edit learned in pupil.skills { learned -= learned * [14, 6][i] / 100 }
  }

  self = Model {
    pupils: @pupils,
    opinions: @opinions,
    health: @health,
    gives_second_turns: @gives_second_turns,
  }
}

fn Model.expect_same(self, season: Season) {
  expect season.plates_left == @plates and season.station.crowd.line() == @line
  expect season.station.gives_second_turns == @gives_second_turns
  for fish in Fish.all {
    expect season.station.orders.sent_to(fish) == @sent.get(fish)
  }

  for fish in @line {
    expect season.station.is_back_in_line(fish) == @rejoined.has(fish)
  }

  for who in Wrasse.all {
    Cleaner { hunger, training, meal } = season.station.cleaner(who)
    expect Pupil { hunger, skills: [training.patience, training.poise], meal } == @pupils[Int(who)]
    expect season.station.orders.is_on_break(who) == @breaks[Int(who)]
  }
}

// Overnight a fish catches its itch or up to two more, and those who come do so in waves of six.
fn expect_fair_night(before: Station, after: Station) {
  for fish in Fish.all {
    (had, has) = (before.parasites.on(fish), after.parasites.on(fish))
    if fish.first_day > after.day {
      expect has == 0
    } else {
      expect min(had + fish.itch, 12) <= has <= had + fish.itch + 2
    }
  }

  coming = after.crowd.places.count(place => place is :due(_))
  expect after.crowd.places.count(place => place is :due(1..=5)) == min(coming, 6)
  expect after.crowd.places.count(place => place is :due(19..=23)) == max(coming - 6, 0)
}

// A careful player's plates all teach something, which leads to a well-loved station.
fn play_morning(edit season: Season, edit model: Model, edit player: random.Rng, is_careful: Bool) {
  for _ in 0..(if is_careful { 4 } else { player.below(5) }) {
    (who, skill) = (Wrasse.all[player.below(2)], Skill.all[player.below(3) / 2])
    outcome = Outcome.all[player.below(if is_careful { 3 } else { 5 })]
    season.teach(who, skill, outcome)
    model.teach(who, skill, outcome)
    model.expect_same(season)
  }

  for who in Wrasse.all {
    meal = Meal.all[player.below(4)]
    season.choose_meal(who, meal)
    model.pupils[Int(who)].meal = meal
  }

  season.open()
  model.open()
  model.expect_same(season)
}

fn give_order(edit season: Season, edit model: Model, edit player: random.Rng) {
  (fish, who) = (Fish.all[player.below(12)], Wrasse.all[player.below(2)])
  match player.below(24) {
    0..=15 => {
      season.send(fish, who)
      model.send(fish, who)
    }
    16..=19 => {
      is_on_break = player.below(3) == 0
      season.set_break(who, is_on_break)
      model.breaks[Int(who)] = is_on_break
    }
    20 => {
      season.give_snack(who)
      model.snack(who)
    }
    else => {
      season.send_to_either(fish)
      _ = model.sent.swap_remove(fish)
    }
  }

  model.expect_same(season)
}

test "a season agrees with a plain model, whatever the player does" (
  seed: u32,
  is_careful: Bool,
  gives_orders: Bool,
  uses_switch: Bool,
) {
  set_time_limit(2m)
  var season = Season(seed), model = Model {}, player = random.new(seed)
  expect_fair_night(Station {}, season.station)
  for day in 1..=10 {
    play_morning(edit season, edit model, edit player, is_careful)
    while season.phase == :open {
      fish = Fish.all[player.below(12)]
      season.wave_forward(fish)
      model.wave(fish)
      if gives_orders {
        for _ in 0..player.below(4) { give_order(edit season, edit model, edit player) }
      }

      if uses_switch and player.below(4) == 0 {
        model.gives_second_turns = player.below(4) > 0
        season.set_second_turns(model.gives_second_turns)
      }

      before = season.station
      season.tick()
      model.watch_beat(before, season.station)
      model.expect_same(season)
    }

    model.expect_entry(season.logbook[day - 1], season.station)
    at_dusk = season.station
    season.sleep()
    expect season.phase == (if day < 10 { :morning } else { :over })
    if day < 10 {
      model.sleep()
      expect_fair_night(at_dusk, season.station)
    }

    model.expect_same(season)
  }
}
