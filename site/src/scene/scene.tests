import test_tabs { BrowserTab, css, wait }
import ../helpers { coached_season, open_for_business, open_with, season_after }

with test_tabs

test "a nibble upsets its victim and everyone in line, and nobody else" {
  tab = open_for_business(7)
  tab.click("Resume")
  wait(5500ms)
  expect tab.texts(css("[data-fish=duchess] .speech")) == ["OUCH!"]
  expect tab.texts(css("[data-fish=duchess] .change")) == ["Pip −20"]
  for name in ["bruno", "dotty", "marmalade", "paloma"] {
    expect tab.texts(css("[data-fish={name}] .change")) == ["Pip −6"]
  }

  expect tab.count(css(".change")) == 5
  expect tab.count(css(".gaze")) == 8 and tab.count(css(".gaze.shocked")) == 4
}

test "parasites go from the drawing as they're eaten" {
  tab = open_for_business(7)
  tab.click("Resume")
  wait(2500ms)
  for left in reverse 0..=4 {
    expect tab.count(css("[data-fish=tango] .parasite")) == left
    expect tab.count(css("[data-fish=bruno] .parasite")) == 5
    wait(1s)
  }
}

test "a click on a fish in line waves it forward, and only a traveler has a fuse" {
  tab = open_for_business(7)
  tab.click("Resume")
  wait(4500ms)
  tab.click("Pause")
  tab.click(css("[data-fish=dotty] .body"))
  expect tab.texts(css(".line button")) == ["Dotty", "Bruno", "Marmalade", "Paloma leaves in 5"]
  expect tab.attribute(css(".fuse"), "width") == "42"
}

test "a traveler that gives up is seen at the wreck" {
  tab = open_for_business(7)
  tab.click("Skip to dusk")
  expect tab.count(css("[data-fish=paloma] .distant")) == 1
  expect tab.texts(css("[data-fish] .name")) == ["Bruno", "Dotty", "Marmalade", "Duchess", "Tango"]
}

test "the coral blooms and the rank rises with the reputation" {
  (day, reputation, rank, blooms) = each(
    (1, "3", "Just a rock", 7),
    (4, "16", "A hole in the wall", 10),
    (7, "34", "Worth a stop", 11),
    (10, "57", "A local favorite", 14),
  )
  tab = open_with(season_after(day))
  expect tab.texts(css("#reputation b")) == [reputation] and tab.is_visible(rank)
  expect tab.count(css(".blooming")) == blooms
}

// What the cards show, with Pip's and then Nori's figure for each fish.
fn opinions_on_cards(tab: BrowserTab) -> List<Int> {
  tab.texts(css(".opinion b")).filter_map(figure => figure.replace("−", "-").to_int())
}

// By the last day, many opinions are at one end or near it.
test "each figure in the picture is how far that fish's card moved" (seed: u32) {
  set_time_limit(2m)
  tab = open_with(coached_season(seed, day: 10, pip: :hearty, nori: :hearty))
  tab.click("Resume")
  wait(500ms)
  while tab.is_visible("Pause") {
    before = opinions_on_cards(tab)
    wait(1s)
    after = opinions_on_cards(tab)
    var expected = List<Text>()
    for fish in Fish.all {
      var figures = List<Text>()
      for who in Wrasse.all {
        at = 2 * Int(fish) + Int(who)
        change = after[at] - before[at]
        if change != 0 { figures.push("{who.title} {words.signed(change)}") }
      }

      if figures.is_empty() { continue }
      expect tab.texts(css("[data-fish={fish.name}] .change")) == figures
      expected.extend(figures)
    }

    expect tab.texts(css(".change")) == expected
  }
}
