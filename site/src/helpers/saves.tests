// A season as the browser stores it, and the ways in which a test can tamper with that.
import json { Json }
import ../rules/opinion { Visit }
import ../rules/season { Season }
import ./seasons { seed_7_hearty }

pub data Save { text: Text }

pub fn Save.new(season: Season) -> Save { Save { text: json.encode(season) } }

pub fn Save.load(self) -> Season? { json.try_decode<Season>(@text) }

pub fn Save.is_loaded(self) -> Bool { @load() is not none }

// For a save that has to load.
pub fn Save.season(self) -> Season { json.decode<Season>(@text) }

// A path has the names and positions that lead to a value, as in "station.visits.0.eaten". It has
// to be there, so that an edit can't miss and leave its test with nothing to find.
pub fn Save.edited<T: Json>(self, path: Str, value: T) -> Save {
  var tree = json.parse(@text).tree()
  replacement = json.parse(json.encode(value)).tree()
  _ = tree.edit_at(path.split('.').list(), part => part = replacement) else panic("no such path")
  Save { text: tree.json() }
}

pub fn Save.without(self, path: Str) -> Save {
  var tree = json.parse(@text).tree()
  _ = tree.remove_at(path.split('.').list()) else panic("no such path")
  Save { text: tree.json() }
}

pub fn Save.cut_short(self) -> Save { Save { text: @text[..@text.size / 2] } }

// A save for each number in this one, in which that one has been replaced.
pub fn Save.with_one_number_changed(self, number: Int) -> List<Save> {
  numeral = ascii_set("-0123456789")
  var saves = List<Save>(), from = 0
  while @text[from..].bytes.find_in(numeral) is some(gap) {
    start = from + gap
    from = @text.bytes.skip(start, numeral)
    saves.push(Save { text: "{@text[..start]}{number}{@text[from..]}" })
  }

  saves
}

pub fn unreadable_save() -> Save { Save(seed_7_hearty.at_dusk(day: 6)).cut_short() }

// Seed 7's first morning, after these visits. Only a save can put them in a season.
pub fn morning_after(visits: List<Visit>) -> Season {
  Save(Season(7)).edited("station.visits", visits).season()
}
