import test_tabs { BrowserTab, open_blank_tab }
import ./helpers/saves { Save }
import ./helpers/seasons { seed_7_untaught }
import ./rules/season { Season }

pub const no_way_back = "No fish trusts Pip or Nori any more, so none can be won back this season."

// Opens the page with this season saved in the browser.
pub fn open_with(season: Season) -> BrowserTab { open_with_save(Save(season)) }

pub fn open_with_save(save: Save) -> BrowserTab {
  tab = open_blank_tab()
  tab.store(:local, "reef-wash", save.text)
  tab.visit("/")
  tab
}

pub fn saved_season(tab: BrowserTab) -> Season {
  Save { text: tab.stored(:local, "reef-wash") else panic("nothing is saved") }.season()
}

// The name of each button and switch on the page that can be pressed.
pub fn controls(tab: BrowserTab) -> List<Text> {
  var names = List<Text>()
  for part in tab.screen().split('[') {
    (label, some(_)) = part.cut(']') else continue
    if label.ends_with(", disabled") { continue }

    // A name may be followed by the button's own text, and by its state.
    (name, _) = label.cut_text(": ")
    names.push(name.strip_suffix(", on") else name)
  }

  names
}

// Seed 7's first day, with no lessons. It has just opened, and is paused.
pub fn open_paused_day() -> BrowserTab { open_with(seed_7_untaught.at_opening()) }
