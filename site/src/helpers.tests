import json
import test_tabs { BrowserTab, open_blank_tab }
import ./rules/season { Season }

// Opens the page with this season saved in the browser.
pub fn open_with(season: Season) -> BrowserTab {
  tab = open_blank_tab()
  tab.store(:local, "reef-wash", json.encode(season))
  tab.visit("/")
  tab
}

pub fn saved_season(tab: BrowserTab) -> Season {
  json.decode<Season>(tab.stored(:local, "reef-wash") else panic("nothing is saved"))
}

// Opens the station on a first day whose luck is fixed, and leaves it paused.
pub fn open_for_business(seed: u32) -> BrowserTab {
  var season = Season(seed)
  season.open()
  open_with(season)
}
