// Which saves are loaded. Whatever is done to one, it's either refused or good for the rest of its
// season. save/damaged.tests has what the page then shows.
import json { Json }
import ../helpers/saves { Save }
import ../helpers/seasons { Plan, at_beat, at_dusk, duchess_unfinished }
import ../helpers/visits { visit }
import ./cast { Fish, Wrasse }
import ./cleaner { Cleaner }
import ./crowd { Place }
import ./season { Season }
import ./temptation { Training }

// An open season as it would be read from a save in which just these fish are about.
fn load(beat: Int, places: [(Fish, Place)]) -> Season? {
  var station = Station { beat }
  for (fish, place) in places {
    station.crowd.put(fish, place)
    station.parasites.infest(fish, 12)
  }

  Save(Plan { seed: 1 }.at_opening()).edited("station", station).load()
}

test "a save isn't loaded if a cleaner has more than one customer" {
  (at_pip, at_nori) = (Place.being_cleaned(:pip, 0), Place.being_cleaned(:nori, 0))
  expect load(5, [(:bruno, at_pip), (:luna, at_nori)]) is not none
  expect load(5, [(:bruno, at_pip), (:dotty, at_pip), (:luna, at_pip)]) is none
  expect load(5, [(:bruno, at_nori), (:luna, at_nori)]) is none
  expect load(5, [(:bruno, :finished(:pip, 5)), (:luna, at_pip)]) is none
}

test "a save isn't loaded if its day could run past beat 61" {
  (beat, place, is_loaded) = each(
    (0, Place.due(47), true),
    (0, Place.due(48), false),
    (0, Place.due(900_000), false),
    (-900_000, Place.due(1), false),
    (47, Place.waiting(1, 1), true),
    (48, Place.waiting(1, 1), false),
    (5, Place.waiting(900_000, 1), false),
    (48, Place.being_cleaned(:pip, 0), true),
    (49, Place.being_cleaned(:pip, 0), false),
    (60, Place.finished(:pip, 60), true),
    (5, Place.finished(:pip, 900_000), false),
    (61, Place.gone(:served, 61), false),
  )
  expect (load(beat, [(:bruno, place)]) is not none) == is_loaded
}

test "a save is loaded just if its phase, its day and its logbook agree" {
  plan = Plan { seed: 1 }
  season = each(plan.at_morning(day: 3), plan.at_beat(1, day: 3), plan.at_dusk(day: 3))
  (phase, kept) = (each(Phase.all), each(0..=4))
  logbook: List<Entry> = (season.logbook + season.logbook)[..kept]
  save = Save(season).edited("phase", phase).edited("logbook", logbook)
  is_as_played = phase == season.phase and logbook == season.logbook

  // The station can be open at any beat of a day that isn't written up yet.
  is_under_way = phase == :open and kept == 2
  expect save.is_loaded() == (is_as_played or is_under_way)
}

test "the longest day has 61 beats, and its save is loaded" {
  loaded = load(47, [(:luna, :waiting(45, 45))]) else panic("the save was refused")
  patient = Cleaner { training: Training { patience: 100 } }
  var season = Save(loaded).edited("station.cleaners", [patient; 2]).season()
  season.skip_to_dusk()
  expect season.station.crowd.place(:luna) == :gone(:served, 61)
  expect Save(season).load() == season
}

test "books that don't balance can't be read back" {
  save = Save(Season(7))
  expect save.edited("station.parasites.eaten", [0, 0]).is_loaded()
  expect not save.edited("station.parasites.eaten", [1, 0]).is_loaded()
}

// The limits are written out again here, so that a slip in the code can't change them as well.
fn expect_possible_counts(season: Season) {
  station = season.station
  expect station.visits.all(it => 0 <= it.eaten <= 12)
  for place in station.crowd.places {
    if place is :being_cleaned(_, eaten) { expect 0 <= eaten <= 12 }
  }

  for host in station.parasites.hosts {
    for count in [Int(host.carried), host.caught, host.eaten_here, host.eaten_elsewhere] {
      expect 0 <= count <= 120
    }
  }

  for eaten in station.parasites.eaten { expect 0 <= eaten <= 1440 }
  for entry in season.logbook { expect 0 <= entry.eaten <= 1440 }
}

fn expect_playable(take season: Season) {
  loop {
    expect_possible_counts(season)
    expect Save(season).load() == season
    match season.phase {
      :morning => season.open()
      :open => {
        for fish in season.station.crowd.line() { season.wave_forward(fish) }
        expect Save(season).load() == season
        season.skip_to_dusk()
      }
      :evening => season.sleep()
      :over => return
    }
  }
}

// Two fish are in the chairs, and others are in line or gone.
fn mid_day(day: Int) -> Season { Plan { seed: 7, lessons: :coached }.at_beat(8, day: day) }

fn under_orders(take season: Season) -> Season {
  for fish in season.station.crowd.line() { season.send(fish, :nori) }
  season.set_break(:nori, true)
  season
}

// Duchess is about to line up again, is in line, or is having her second turn.
test "a save with a second turn and any one number changed is refused, or can be played to its end" {
  set_time_limit(2m)
  season = at_beat(duchess_unfinished(), each(5, 6, 17))
  number = each(Int.min_value(), -1, 2, 12, 47, Int.max_value())
  for save in Save(season).with_one_number_changed(number) {
    if save.load() is some(loaded) { expect_playable(loaded) }
  }
}

test "a save with any one number changed is refused, or can be played to its end" {
  set_time_limit(2m)
  season = each(mid_day(1), mid_day(2), under_orders(mid_day(2)))
  number = each(Int.min_value(), Int.min_value() + 1, -1, 12, 13, 1440, 1441, Int.max_value())
  for save in Save(season).with_one_number_changed(number) {
    if save.load() is some(loaded) { expect_playable(loaded) }
  }
}

// The parasites' books as anyone could write them.
data Account { carried: Int, caught: Int, eaten_here: Int, eaten_elsewhere: Int }
data Books { hosts: List<Account>, eaten: List<Int> }

Account is Json
Books is Json

// The books have to balance, so each of these changes several numbers.
type Padding = at_the_shrimp | at_the_station | between_cleaners

fn padded(season: Season, padding: Padding, extra: Int) -> Save {
  var books = json.decode<Books>(json.encode(season.station.parasites))
  match padding {
    :at_the_shrimp => {
      books.hosts[0].caught += extra
      books.hosts[0].eaten_elsewhere += extra
    }
    :at_the_station => {
      books.hosts[0].caught += extra
      books.hosts[0].eaten_here += extra
      books.eaten[0] += extra
    }
    :between_cleaners => {
      books.eaten[0] += extra
      books.eaten[1] -= extra
    }
  }

  Save(season).edited("station.parasites", books)
}

test "a save whose books are padded is refused, or can be played to its end" {
  set_time_limit(2m)
  season = mid_day(each(1, 5, 10))
  extra = each(-200, -1, 50, 100, 115, 1441, Int.max_value() - 1000)
  save = padded(season, each(Padding.all), extra)
  if save.load() is some(loaded) { expect_playable(loaded) }
}

// The save has this many more visits on that day, with twelve parasites eaten in each.
fn with_invented_visits(season: Season, day: Int, count: Size) -> Save {
  invented = List.filled(count, visit(:pip, :luna, :spotless, day: day, eaten: 12))
  Save(season).edited("station.visits", season.station.visits + invented)
}

test "a save with invented visits is refused, or can be played to its end" {
  set_time_limit(2m)
  save = with_invented_visits(mid_day(9), each(8..=11), each(1, 100, 118, 120, 121))
  if save.load() is some(loaded) { expect_playable(loaded) }
}

test "a visit and a day in the logbook are taken as written, right up to their limits" {
  (save, eaten) = (Save(mid_day(2)), each(-1, 0, 12, 13, 1440, 1441))
  expect save.edited("station.visits.0.eaten", eaten).is_loaded() == (0 <= eaten <= 12)
  expect save.edited("logbook.0.eaten", eaten).is_loaded() == (0 <= eaten <= 1440)
}

test "a customer's count is loaded just if the nights that are left can't take it past 120" {
  // Bruno catches six a night at most.
  (day, most) = each((1, 66), (9, 114), (10, 120))
  season = mid_day(day)
  room = most - season.station.parasites.caught_by(:bruno)
  padding = each(Padding.at_the_shrimp, Padding.at_the_station)
  expect padded(season, padding, room).is_loaded()
  expect not padded(season, padding, room + 1).is_loaded()
}

test "invented visits are loaded unless they leave a day's entry no room for real ones" {
  season = mid_day(9)
  expect with_invented_visits(season, each(8, 11), 200).is_loaded()
  expect with_invented_visits(season, 10, 108).is_loaded()
  expect not with_invented_visits(season, 10, 109).is_loaded()
}

test "a save needs room for what a second turn could take, even with the switch off" {
  // Five fish have yet to be cleaned, and Duchess has lost three of her four parasites.
  var season = duchess_unfinished()
  season.set_second_turns(each(false, true))
  room = 1440 - 5 * 12 - 3 - 1
  expect with_more_eaten_today(season, room).is_loaded()
  expect not with_more_eaten_today(season, room + 1).is_loaded()

  var fullest = with_more_eaten_today(season, room).season()
  fullest.set_second_turns(true)
  while fullest.phase == :open {
    fullest.tick()
    expect Save(fullest).is_loaded()
  }

  expect fullest.logbook[0].eaten == room + 16
}

fn with_more_eaten_today(season: Season, eaten: Size) -> Save {
  invented = visit(:pip, :luna, :spotless, day: season.station.day, eaten: 1)
  Save(season).edited("station.visits", season.station.visits + List.filled(eaten, invented))
}

test "a sent fish is loaded just if it's in line, and trusts that cleaner" {
  // Bristle, Tango and Dotty are in line, and Bristle has just given up on Pip.
  season = Plan { seed: 5 }.at_beat(4, day: 3)
  (fish, who) = (each(Fish.all), each(Wrasse.all))
  var orders = Orders {}
  orders.sent[Int(fish)] = who
  expect Save(season).edited("station.orders", orders).is_loaded()
    == (fish is :tango | :dotty or (fish == :bristle and who == :nori))
}

test "a break is loaded just if the station is open" {
  season = each(Season(7), mid_day(1), at_dusk(mid_day(1)))
  expect Save(season).edited("station.orders", Orders { breaks: [false, true] }).is_loaded()
    == (season.phase == :open)
}
