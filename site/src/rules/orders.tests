// With seed 7 and no orders, Pip nibbles Duchess at beat 5, and calls Bruno at beat 7.
import ../helpers/saves { Save }
import ../helpers/seasons { Plan, at_beat, at_dusk, seed_7_untaught }
import ../helpers/visits { visit }
import ./opinion { Ending, opinion }
import ./season { Season }
import ./station { Station }

// The fish that this cleaner called at the latest beat.
fn called_by(season: Season, who: Wrasse) -> Fish? {
  Fish.all.first_where(fish => season.station.crowd.place(fish) == :being_cleaned(who, 0))
}

test "a fish that's sent to Nori is passed over by Pip, and its order ends as it's called" {
  var season = seed_7_untaught.at_beat(6)
  expect called_by(at_beat(season, 7), :pip) == Fish.bruno and at_dusk(season).station.beat == 17
  season.send(:bruno, :nori)
  season.tick()
  expect called_by(season, :pip) == Fish.marmalade
  season.tick()
  expect called_by(season, :nori) == Fish.bruno and season.station.orders.sent_to(:bruno) is none
  season.skip_to_dusk()
  expect season.station.beat == 16 and season.station.parasites.eaten == [8, 8]
}

test "Either cancels an order, and leaves the fish at the front" {
  var season = seed_7_untaught.at_beat(6)
  season.send(:dotty, :nori)
  season.send_to_either(:dotty)
  expect season.station.crowd.line() == [Fish.dotty, :bruno, :marmalade, :paloma]
  expect called_by(at_beat(season, 7), :pip) == Fish.dotty
  expect called_by(at_beat(season, 8), :nori) == Fish.bruno
}

test "sending a fish again replaces its order, and a wave keeps everyone's" {
  var season = seed_7_untaught.at_beat(6)
  season.send(:dotty, :nori)
  season.send(:paloma, :nori)
  season.send(:dotty, :pip)
  expect season.station.crowd.line() == [Fish.dotty, :paloma, :bruno, :marmalade]
  season.wave_forward(:paloma)
  season.wave_forward(:bruno)
  expect season.station.crowd.line().map(fish => season.station.orders.sent_to(fish))
    == [none, some(Wrasse.nori), some(Wrasse.pip), none]
}

test "only a fish that's in line can be sent" {
  before = each(Season(7), seed_7_untaught.at_beat(6), seed_7_untaught.at_beat(17))
  var season = copy before
  for fish in [Fish.duchess, :tango, :luna] { season.send(fish, each(Wrasse.all)) }
  expect season == before
}

test "an order ends with the fish's trust, and the other cleaner calls it in that same beat" {
  var season = Plan { seed: 5 }.at_beat(3, day: 3)
  expect season.station.crowd.line() == [Fish.duchess, :bristle, :tango]
  expect opinion(season.station.visits, :bristle, :pip) == -26
  season.send(:bristle, :pip)
  expect season.station.orders.sent_to(:bristle) == Wrasse.pip
  season.tick()
  expect opinion(season.station.visits, :bristle, :pip) == -32
  expect called_by(season, :nori) == Fish.bristle and season.station.orders == Orders {}
}

test "a fish that's sent to a cleaner that it distrusts keeps its place, and any order that it had" {
  var season = Plan { seed: 5 }.at_beat(4, day: 3)
  season.send(:bristle, :nori)
  season.wave_forward(:tango)
  expect season.station.orders.sent_to(:bristle) == Wrasse.nori
  before = season
  season.send(:bristle, :pip)
  expect season == before
}

test "a cleaner on a break finishes with its customer, and a fish that's sent to it may leave" {
  var season = seed_7_untaught.at_beat(3)
  season.send(:paloma, :nori)
  season.set_break(:nori, true)
  season = at_beat(season, 7)
  expect season.station.visits.map(it => (it.beat, it.cleaner, it.customer, it.ending))[1]
    == (6, Wrasse.nori, Fish.tango, Ending.spotless)
  expect called_by(season, :pip) == Fish.bruno and season.station.crowd.line()[0] == :paloma
  season.skip_to_dusk()
  expect season.station.crowd.place(:paloma) == :gone(:impatient, 9)
  expect season.station.beat == 21 and season.station.parasites.eaten == [10, 4]
  season.sleep()
  expect season.station.orders == Orders {}
}

test "with both on a break, everyone leaves when they would have, and the cleaners go hungry" {
  var season = seed_7_untaught.at_opening()
  for who in Wrasse.all { season.set_break(who, true) }
  dusk = at_dusk(season).station
  expect dusk.crowd.place(:tango) == :gone(:impatient, 8)
  expect dusk.crowd.place(:paloma) == :gone(:impatient, 9)
  expect dusk.crowd.places.count(place => place == :gone(:closed, 48)) == 4 and dusk.beat == 48
  expect dusk.parasites.eaten == [0, 0] and dusk.cleaners.all(it => it.hunger == 100)

  season = at_beat(season, 4)
  season.set_break(:nori, false)
  expect called_by(at_beat(season, 5), :nori) == Fish.duchess
}

test "there are no breaks or snacks in the morning or at dusk" {
  before = each(Season(7), seed_7_untaught.at_beat(17))
  var season = copy before
  season.set_break(:pip, true)
  season.give_snack(:pip)
  expect season == before
}

test "a fish that comes to trust a cleaner again doesn't get its order back" {
  var station = Station { beat: 1, visits: [visit(:pip, :tango, :spotless)] }
  station.visits.extend([visit(:pip, :luna, :nibbled, witnesses: [:tango]); 6])
  station.orders.sent[Int(Fish.tango)] = :pip
  station.orders.breaks = [true; 2]
  station.crowd.put(:tango, :waiting(1, 1))
  station.crowd.put(:bruno, :being_cleaned(:pip, 0))
  station.tick([0, 0])
  expect opinion(station.visits, :tango, :pip) == -22

  station.tick([99, 99])
  station.crowd.put(:dotty, :being_cleaned(:pip, 0))
  station.tick([99, 99])
  expect opinion(station.visits, :tango, :pip) == -17
  expect station.can_send(:tango, :pip) and station.orders.sent_to(:tango) is none
}

test "three snacks in the middle of a visit stop a nibble, and leave the job unfinished" {
  var season = seed_7_untaught.at_beat(4)
  for hunger in [40, 20, 0] {
    season.give_snack(:pip)
    expect season.station.cleaner(:pip).hunger == hunger
  }

  fed = season
  season.give_snack(:nori)
  expect season == fed and season.plates_left == 0

  season.tick()
  expect season.station.visits.map(it => (it.beat, it.customer, it.ending))
    == [(5, Fish.duchess, Ending.unfinished)]
  expect season.station.parasites.eaten_by(:pip) == fed.station.parasites.eaten_by(:pip) + 1
  expect season.station.parasites.on(:duchess) == 1
  expect at_beat(season, 7).station.crowd.customer_of(:pip) is none
}

test "a snack that's refused is kept, but not until tomorrow" {
  var season = Season(7)
  season.teach(:pip, :patience, :coached)
  season.choose_meal(:nori, :feast)
  season.open()
  for _ in 0..2 {
    season.give_snack(:nori)
    expect season.station.cleaner(:nori).hunger == 0 and season.plates_left == 1
  }

  season.skip_to_dusk()
  season.sleep()
  expect season.plates_left == 3
}

test "a cleaner takes a snack from a hunger of 12, even on a break" {
  (before, after, left) = each((11, 11, 3), (12, 0, 2), (21, 1, 2))
  var season =
    Save(seed_7_untaught.at_opening()).edited("station.cleaners.0.hunger", before).season()
  season.set_break(:pip, true)
  season.give_snack(:pip)
  expect season.station.cleaner(:pip).hunger == after and season.plates_left == left
}
