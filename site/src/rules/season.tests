import codec
import random
import sha256
import ../helpers/saves { Save }
import ../helpers/seasons { Lessons, Plan }
import ./opinion { opinion }

fn average_reputation(plan: Plan) -> Int {
  var total = 0
  for seed in 0..8 {
    total += Plan { ..plan, seed: u32(seed) }.at_end().logbook[9].reputation
  }

  total / 8
}

test "lessons pay, and so does changing the meals as the youngsters grow up" {
  diligent = Plan { seed: 0, lessons: :weakest_first(:caught), waves: true }
  neglected = average_reputation(Plan { seed: 0 })
  coached = average_reputation(Plan { seed: 0, lessons: :weakest_first(:coached) })
  overfed = average_reputation(Plan { ..diligent, meals: [:feast; 2] })
  attentive = average_reputation(Plan {
    ..diligent,
    meals: [:hearty; 2],
    meals_from_day_5: [Meal.skipped; 2],
  })

  expect neglected < 10 and coached > 35
  expect attentive > 70 and attentive > overfed + 10
}

test "a season has ten days, and a morning has three plates" {
  var season = Season(1)
  for _ in 0..4 { season.teach(:pip, :patience, :caught) }
  expect season.plates_left == 0 and season.station.cleaner(:pip).training.patience == 60
  expect Plan { seed: 1 }.at_end().logbook.map(it => it.day) == [1, 2, 3, 4, 5, 6, 7, 8, 9, 10]
}

test "a move that's made twice, or at the wrong time, does nothing" {
  var season = Season(1)
  season.open()
  opened = season
  season.open()
  season.sleep()
  season.teach(:pip, :poise, :caught)
  season.choose_meal(:pip, :feast)
  expect season == opened and season.station.cleaner(:pip).hunger == 60

  season.skip_to_dusk()
  season.tick()
  season.sleep()
  season.sleep()
  expect season.station.day == 2 and season.logbook.size == 1
}

type Move =
  | teach(Wrasse, Skill, Outcome)
  | feed(Wrasse, Meal)
  | wave(Fish)
  | send(Fish, Wrasse)
  | send_to_either(Fish)
  | set_break(Wrasse, Bool)
  | give_snack(Wrasse)
  | set_second_turns(Bool)

fn make_move(edit season: Season, move: Move) {
  match move {
    :teach(who, skill, outcome) => season.teach(who, skill, outcome)
    :feed(who, meal) => season.choose_meal(who, meal)
    :wave(fish) => season.wave_forward(fish)
    :send(fish, who) => season.send(fish, who)
    :send_to_either(fish) => season.send_to_either(fish)
    :set_break(who, is_on_break) => season.set_break(who, is_on_break)
    :give_snack(who) => season.give_snack(who)
    :set_second_turns(is_on) => season.set_second_turns(is_on)
  }
}

// A naturalist who never reads the record of visits, and keeps a tally by watching the fish.
data Naturalist { scores: Map<(Fish, Wrasse), Int> = Map(), eaten: [Int; 2] = [0; 2] }

fn Naturalist.watch(edit self, before: Station, after: Station) {
  for fish in Fish.all {
    :being_cleaned(who, _) = before.crowd.place(fish) else continue
    left = after.parasites.on(fish)
    @eaten[Int(who)] += before.parasites.on(fish) - left
    if after.crowd.place(fish) is :being_cleaned(_, _) { continue }
    (felt, seen) = if left == before.parasites.on(fish) {
      (-20, -6)
    } else if left == 0 {
      (20, 5)
    } else {
      (6, 1)
    }

    @note(fish, who, felt)
    for other in Fish.all {
      if before.crowd.place(other) is :waiting(_, _) { @note(other, who, seen) }
    }
  }
}

fn Naturalist.note(edit self, fish: Fish, who: Wrasse, worth: Int) {
  edit score = @scores.get_or_insert((fish, who), 0)
  score = (score + worth).clamp(-100, 100)
}

fn Naturalist.agrees_with(self, station: Station) -> Bool {
  Fish.all.all(
    fish => Wrasse.all.all(
      who => opinion(station.visits, fish, who) == (@scores.get((fish, who)) else 0)
    )
  )
}

test "whatever the player does, days end and opinions match what was seen" (
  seed: u32,
  moves: List<Move>,
) {
  set_time_limit(2m)
  var season = Season(seed), naturalist = Naturalist {}
  while season.phase != :over {
    for move in moves { make_move(edit season, move) }
    season.open()
    while season.phase == :open {
      if moves.get(season.station.beat) is some(move) { make_move(edit season, move) }
      before = season.station
      season.tick()
      naturalist.watch(before, season.station)
      expect season.station.beat <= 61
      for who in Wrasse.all {
        expect season.station.crowd.places.count(place => place.cleaner() == who) <= 1
      }
    }

    expect naturalist.agrees_with(season.station)
    expect naturalist.eaten == season.station.parasites.eaten
    season.sleep()
  }

  eaten = season.station.parasites.eaten
  expect season.logbook.sum(entry => entry.eaten) == eaten[0] + eaten[1]
  expect Save(season).load() == season
}

test "skipping to dusk, or reloading, changes nothing about a day" (
  seed: u32,
  is_careful: Bool,
  moves: List<Move>,
) {
  set_time_limit(2m)
  var season = Season(seed), player = random.new(seed)
  while season.phase != :over {
    for who in Wrasse.all {
      if is_careful { season.teach(who, :patience, :caught) }
    }

    season.open()
    for _ in 0..player.below(25) { season.tick() }
    for move in moves { make_move(edit season, move) }
    var skipped = Save(season).season()
    skipped.skip_to_dusk()
    while season.phase == :open { season.tick() }
    expect skipped == season
    season.sleep()
  }
}

// This was recorded before there were orders. If a rule is changed on purpose, record it again.
test "with no orders, seasons play as they always have" {
  set_time_limit(2m)
  var record = ""
  for seed in 0..16 {
    season = Plan {
      seed: u32(seed),
      lessons: [Lessons.skipped, :weakest_first(:coached), :weakest_first(:caught)][seed % 3],
      meals: [Meal.all[seed % 4]; 2],
      meals_from_day_5: [Meal.all[seed / 4]; 2],
      waves: seed >= 8,
    }.at_end()

    Station { cleaners, crowd, parasites, visits, .. } = season.station
    record += json.encode(cleaners) + json.encode(crowd) + json.encode(parasites)
    record += json.encode(visits) + json.encode(season.logbook)
  }

  expect codec.hex(sha256.sha256(record))[..16] == "a3b5a4ce3cbbb3d8"
}

// Any order may come before a beat, and many of them are refused.
fn play_under_orders(seed: u32) -> Season {
  var season = Season(seed), player = random.new(seed)
  while season.phase != :over {
    for who in Wrasse.all { season.choose_meal(who, Meal.all[player.below(4)]) }
    season.teach(Wrasse.all[player.below(2)], :patience, :caught)
    season.open()
    while season.phase == :open {
      (fish, who) = (Fish.all[player.below(12)], Wrasse.all[player.below(2)])
      make_move(edit season, match player.below(12) {
        0 => :give_snack(who)
        1 | 2 => :set_break(who, player.below(3) == 0)
        3 | 4 => :send_to_either(fish)
        5..=8 => :send(fish, who)
        else => :wave(fish)
      })

      season.tick()
    }

    season.sleep()
  }

  season
}

// This was recorded before there were second turns.
test "with second turns off, seasons under orders play as they always have" {
  set_time_limit(2m)
  var record = "", unfinished_locals = 0
  for seed in 0..16 {
    season = play_under_orders(u32(seed))
    Station { cleaners, crowd, parasites, visits, orders, .. } = season.station
    record += json.encode(cleaners) + json.encode(crowd) + json.encode(parasites)
    record += json.encode(visits) + json.encode(orders) + json.encode(season.logbook)
    unfinished_locals += visits.count(it => it.ending == :unfinished and it.customer.kind == :local)
  }

  expect codec.hex(sha256.sha256(record))[..16] == "bcf33329c4d2c6e1"
  expect unfinished_locals > 50  // These are the visits that the switch could affect.
}
