import json
import test_tabs { BrowserTab, open_blank_tab }
import ./rules/cast { Fish, Wrasse }
import ./rules/cleaner { Meal }
import ./rules/opinion { Ending, Visit }
import ./rules/season { Season }

pub const no_way_back = "No fish trusts Pip or Nori any more, so none can be won back this season."

// Opens the page with this season saved in the browser.
pub fn open_with(season: Season) -> BrowserTab { open_with_text(json.encode(season)) }

pub fn open_with_text(saved: Str) -> BrowserTab {
  tab = open_blank_tab()
  tab.store(:local, "reef-wash", saved)
  tab.visit("/")
  tab
}

pub fn saved_season(tab: BrowserTab) -> Season {
  json.decode<Season>(tab.stored(:local, "reef-wash") else panic("nothing is saved"))
}

// The name of each button and switch on the page that can be pressed.
pub fn controls(tab: BrowserTab) -> List<Text> {
  var names = List<Text>()
  for part in tab.screen().split('[') {
    (label, some(_)) = part.cut(']') else continue
    if label.ends_with(", disabled") { continue }

    // A name may be followed by the button's own text, and by its state.
    (name, _) = label.cut_text(": ")
    names.push(name.strip_suffix(", on") else name)
  }

  names
}

// Opens the station on a first day whose luck is fixed, and leaves it paused.
pub fn open_for_business(seed: u32) -> BrowserTab { open_with(untaught_season(seed)) }

// A season that has just opened on this day, with no lessons and light breakfasts.
pub fn untaught_season(seed: u32, day: Int = 1) -> Season {
  var season = Season(seed)
  loop {
    season.open()
    if season.station.day == day { return season }
    season.skip_to_dusk()
    season.sleep()
  }
}

// A season at dusk on this day, played with the hermit crab's lessons and hearty breakfasts.
pub fn season_after(days: Int) -> Season {
  var season = Season(7)
  for day in 1..=days {
    season.sleep()
    for who in Wrasse.all {
      season.choose_meal(who, :hearty)
      season.teach(who, :patience, :coached)
    }

    season.teach(Wrasse.all[day % 2], :poise, :coached)
    season.open()
    season.skip_to_dusk()
  }

  season
}

// A season that has just opened on this day. Each morning the hermit crab teaches Pip patience,
// Nori patience and Pip poise. With `waves`, the first traveler in line is waved forward before
// each beat.
pub fn coached_season(
  seed: u32,
  day: Int = 1,
  pip: Meal = :light,
  nori: Meal = :light,
  waves: Bool = false,
) -> Season {
  var season = Season(seed)
  loop {
    season.teach(:pip, :patience, :coached)
    season.teach(:nori, :patience, :coached)
    season.teach(:pip, :poise, :coached)
    season.choose_meal(:pip, pip)
    season.choose_meal(:nori, nori)
    season.open()
    if season.station.day == day { return season }
    season = at_dusk(season, waves: waves)
    season.sleep()
  }
}

// A first day that has just opened, with no lessons and with second turns on.
pub fn with_second_turns(seed: u32, meal: Meal) -> Season {
  var season = Season(seed)
  for who in Wrasse.all { season.choose_meal(who, meal) }
  season.open()
  season.set_second_turns(true)
  season
}

// Beat 5, at which three snacks have left Pip too full to finish Duchess. Second turns are on.
pub fn duchess_unfinished() -> Season {
  var season = at_beat(with_second_turns(7, :light), 4)
  for _ in 0..3 { season.give_snack(:pip) }
  at_beat(season, 5)
}

pub fn at_beat(take season: Season, beat: Int) -> Season {
  while season.phase == :open and season.station.beat < beat { season.tick() }
  season
}

pub fn at_dusk(take season: Season, waves: Bool = false) -> Season {
  while season.phase == :open {
    if waves and season.station.crowd.line().first_where(it => it.kind == :traveler) is some(fish) {
      season.wave_forward(fish)
    }

    season.tick()
  }

  season
}

pub fn visit(cleaner: Wrasse, customer: Fish, ending: Ending) -> Visit {
  Visit { day: 0, beat: 1, cleaner, customer, eaten: 0, ending, witnesses: [] }
}

// A first morning that comes after these visits. Only a save can put them in a season.
pub fn season_with(visits: List<Visit>) -> Season {
  saved = json.encode(Season(7)).replace(`"visits":[]`, `"visits":` + json.encode(visits))
  json.decode<Season>(saved)
}

// A save for each number in this season's, in which that one has been replaced.
pub fn saves_with_one_number_changed(season: Season, number: Int) -> List<Text> {
  saved = json.encode(season)
  numeral = ascii_set("-0123456789")
  var saves = List<Text>(), from = 0
  while saved[from..].bytes.find_in(numeral) is some(gap) {
    start = from + gap
    from = saved.bytes.skip(start, numeral)
    saves.push("{saved[..start]}{number}{saved[from..]}")
  }

  saves
}
