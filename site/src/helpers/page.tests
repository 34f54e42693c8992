// Opening the page, and the steps and words that many of its tests share. The keys and the words
// are written out again here, so that a slip in the code can't change them as well.
import test_tabs { BrowserTab, open_blank_tab }
import ../rules/season { Season }
import ./saves { Save }
import ./seasons { seed_7_untaught }

pub const save_key = "reef-wash"
pub const unread_key = "reef-wash.unread"

pub const crab_switch = "Let the hermit crab teach (instant, but a little weaker)"
pub const unreadable_notice = "Your saved season couldn't be read, so this is a new one."
pub const no_way_back = "No fish trusts Pip or Nori any more, so none can be won back this season."

// The clicks that open the station while all three plates are unused.
pub const opening_steps: List<Text> = ["Open for business", "Open anyway"]

pub fn open_station(tab: BrowserTab) {
  for step in opening_steps { tab.click(step) }
}

// Opens the page with this season saved in the browser.
pub fn open_with(season: Season) -> BrowserTab { open_with_save(Save(season)) }

pub fn open_with_save(save: Save) -> BrowserTab {
  tab = open_blank_tab()
  tab.store(:local, save_key, save.text)
  tab.visit("/")
  tab
}

// Seed 7's first day, with no lessons. It has just opened, and is paused.
pub fn open_paused_day() -> BrowserTab { open_with(seed_7_untaught.at_opening()) }

// An open page takes this for another tab's move, unless it doesn't hear of it.
pub fn store_season(tab: BrowserTab, season: Season, is_heard: Bool = true) {
  tab.store(:local, save_key, Save(season).text, is_heard: is_heard)
}

pub fn saved_season(tab: BrowserTab) -> Season {
  Save { text: tab.stored(:local, save_key) else panic("nothing is saved") }.season()
}

// The name of each button and switch on the page that can be pressed.
pub fn controls(tab: BrowserTab) -> List<Text> {
  var names = List<Text>()
  for part in tab.screen().split('[') {
    (label, some(_)) = part.cut(']') else continue
    if label.ends_with(", disabled") { continue }

    // A name may be followed by the button's own text, and by its state.
    (name, _) = label.cut_text(": ")
    names.push(name.strip_suffix(", on") else name)
  }

  names
}
