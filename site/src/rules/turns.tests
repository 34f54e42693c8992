import ../helpers/seasons { Plan, at_beat, at_dusk, duchess_unfinished, seed_7_untaught }
import ./cast { Wrasse }
import ./opinion { Ending, opinion }
import ./season { Season }

// When each of this fish's visits ended, with whom, and how.
fn history(station: Station, fish: Fish) -> List<(Int, Wrasse, Ending)> {
  station.visits.filter(it => it.customer == fish).map(it => (it.beat, it.cleaner, it.ending))
}

fn opinions(station: Station, fish: Fish) -> (Int, Int) {
  (opinion(station.visits, fish, :pip), opinion(station.visits, fish, :nori))
}

test "an unfinished local joins the back of the line, and has a second visit" {
  var season = duchess_unfinished()
  expect season.station.parasites.on(:duchess) == 1
  season.tick()
  expect season.station.crowd.line() == [Fish.bruno, :marmalade, :paloma, :dotty, :duchess]
  expect opinions(season.station, :duchess) == (6, 0)
  expect at_beat(season, 17).station.crowd.place(:duchess) == :being_cleaned(:pip, 0)

  season.skip_to_dusk()
  expect history(season.station, :duchess)
    == [(5, Wrasse.pip, Ending.unfinished), (18, :pip, :spotless)]
  entry = season.logbook[0]
  expect (entry.spotless, entry.unfinished, entry.nibbled, entry.went_elsewhere, entry.eaten)
    == (3, 1, 2, 1, 16)
  expect season.station.beat == 19 and opinions(season.station, :duchess) == (31, -12)
}

test "a fish that's back in line can be sent, and stays though the switch is turned off" {
  var season = at_beat(duchess_unfinished(), 6)
  season.set_second_turns(false)
  season.send(:duchess, :nori)
  expect at_beat(season, 8).station.crowd.place(:duchess) == :being_cleaned(:nori, 0)
  season.skip_to_dusk()
  expect history(season.station, :duchess)
    == [(5, Wrasse.pip, Ending.unfinished), (9, :nori, :spotless)]
  expect season.station.beat == 18 and opinions(season.station, :duchess) == (6, 20)
}

test "what counts is the switch on the beat when the fish would swim off" {
  var season = seed_7_untaught.at_beat(4)
  for _ in 0..3 { season.give_snack(:pip) }
  season.tick()
  dusk = at_dusk(season)
  expect dusk.station.crowd.place(:duchess) == :gone(:served, 6)
  expect dusk.station.parasites.on(:duchess) == 1
  expect dusk.station.beat == 18 and dusk.logbook[0].eaten == 15

  season.set_second_turns(true)
  expect at_dusk(season) == at_dusk(duchess_unfinished())

  var turned_off = duchess_unfinished()
  turned_off.set_second_turns(false)
  expect at_dusk(turned_off) == dusk
}

test "an unfinished traveler swims off" {
  var season = Plan { seed: 7, meals: [:feast; 2], second_turns: true }.at_beat(3)
  season.give_snack(:nori)
  dusk = at_dusk(season).station
  expect history(dusk, :tango) == [(4, Wrasse.nori, Ending.unfinished)]
  expect dusk.crowd.place(:tango) == :gone(:served, 5)
  expect dusk.parasites.on(:tango) == 2 and dusk.beat == 21
}

test "there's no third turn" {
  var season = Plan { seed: 18, meals: [:feast; 2], second_turns: true }.at_beat(9)
  season.give_snack(:nori)
  expect at_beat(season, 11).station.crowd.line().has(:bruno)
  season = at_beat(season, 15)
  expect season.station.crowd.place(:bruno) == :being_cleaned(:pip, 0)
  season.give_snack(:pip)
  season.skip_to_dusk()
  expect history(season.station, :bruno)
    == [(10, Wrasse.nori, Ending.unfinished), (16, :pip, :unfinished)]
  expect season.station.crowd.place(:bruno) == :gone(:served, 17)
  expect season.station.parasites.on(:bruno) == 4 and season.station.beat == 17
  expect season.logbook[0].unfinished == 2 and season.logbook[0].went_elsewhere == 1
}

test "a fish that isn't called for its second turn goes to the shrimp" {
  var season = Plan { seed: 18, meals: [:feast; 2], second_turns: true }.at_beat(14)
  expect history(season.station, :bruno) == [(13, Wrasse.nori, Ending.unfinished)]
  expect season.station.parasites.on(:bruno) == 2 and season.station.crowd.line() == [Fish.bruno]
  for who in Wrasse.all { season.set_break(who, true) }
  season.skip_to_dusk()
  expect season.station.parasites.on(:bruno) == 1
  expect season.logbook[0].unfinished == 1 and season.logbook[0].went_elsewhere == 2
}

test "there's no line to rejoin from closing time on" {
  ended_at = each(46, 47, 48)
  var station = Station { beat: ended_at - 1, gives_second_turns: true }
  station.cleaners[0].hunger = 4
  station.orders.breaks = [true; 2]
  station.parasites.infest(:bruno, 5)
  station.crowd.put(:bruno, :being_cleaned(:pip, 0))
  for _ in 0..2 { station.tick([99, 99]) }
  expect history(station, :bruno) == [(ended_at, Wrasse.pip, Ending.unfinished)]
  expect station.crowd.place(:bruno)
    == if ended_at == 46 { :waiting(47, 47) } else { :gone(:served, ended_at + 1) }
}

test "the switch can't be changed in the morning or at dusk, and lasts the night" {
  var season = Season(7)
  season.set_second_turns(true)
  expect season == Season(7) and not season.station.gives_second_turns

  season = at_dusk(duchess_unfinished())
  season.set_second_turns(false)
  season.sleep()
  season.set_second_turns(false)
  expect season.station.day == 2 and season.station.gives_second_turns
}
