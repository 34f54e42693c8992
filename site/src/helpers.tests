import json
import test_tabs { BrowserTab, open_blank_tab }
import ./helpers/seasons { seed_7_untaught }
import ./rules/opinion { Visit }
import ./rules/season { Season }

pub const no_way_back = "No fish trusts Pip or Nori any more, so none can be won back this season."

// Opens the page with this season saved in the browser.
pub fn open_with(season: Season) -> BrowserTab { open_with_text(json.encode(season)) }

pub fn open_with_text(saved: Str) -> BrowserTab {
  tab = open_blank_tab()
  tab.store(:local, "reef-wash", saved)
  tab.visit("/")
  tab
}

pub fn saved_season(tab: BrowserTab) -> Season {
  json.decode<Season>(tab.stored(:local, "reef-wash") else panic("nothing is saved"))
}

// The name of each button and switch on the page that can be pressed.
pub fn controls(tab: BrowserTab) -> List<Text> {
  var names = List<Text>()
  for part in tab.screen().split('[') {
    (label, some(_)) = part.cut(']') else continue
    if label.ends_with(", disabled") { continue }

    // A name may be followed by the button's own text, and by its state.
    (name, _) = label.cut_text(": ")
    names.push(name.strip_suffix(", on") else name)
  }

  names
}

// Seed 7's first day, with no lessons. It has just opened, and is paused.
pub fn open_paused_day() -> BrowserTab { open_with(seed_7_untaught.at_opening()) }

// A first morning that comes after these visits. Only a save can put them in a season.
pub fn season_with(visits: List<Visit>) -> Season {
  saved = json.encode(Season(7)).replace(`"visits":[]`, `"visits":` + json.encode(visits))
  json.decode<Season>(saved)
}

// A save for each number in this season's, in which that one has been replaced.
pub fn saves_with_one_number_changed(season: Season, number: Int) -> List<Text> {
  saved = json.encode(season)
  numeral = ascii_set("-0123456789")
  var saves = List<Text>(), from = 0
  while saved[from..].bytes.find_in(numeral) is some(gap) {
    start = from + gap
    from = saved.bytes.skip(start, numeral)
    saves.push("{saved[..start]}{number}{saved[from..]}")
  }

  saves
}
