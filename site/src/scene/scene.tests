import test_tabs { BrowserTab, css, wait }
import ../helpers/page { open_paused_day, open_with, saved_season, store_season }
import ../helpers/saves { Save }
import ../helpers/seasons { Plan, at_beat, at_dusk, seed_7_hearty, seed_7_untaught }
import ../helpers/visits { visit }
import ../rules/season { Season }

with test_tabs

test "a nibble upsets its victim and everyone in line, and nobody else" {
  tab = open_paused_day()
  tab.click("Resume")
  wait(5500ms)
  expect tab.texts(css("[data-fish=duchess] .speech")) == ["OUCH!"]
  expect tab.texts(css("[data-fish=duchess] .change")) == ["Pip −20"]
  for name in ["bruno", "dotty", "marmalade", "paloma"] {
    expect tab.texts(css("[data-fish={name}] .change")) == ["Pip −6"]
  }

  expect tab.count(css(".change")) == 5
  expect tab.count(css(".gaze")) == 8 and tab.count(css(".gaze.shocked")) == 4
}

test "an unfinished visit earns a little from its customer, and less from the line" {
  tab = open_with(seed_7_untaught.at_beat(4))
  for _ in 0..3 { tab.press_in("Give Pip a snack", "enter") }
  tab.click("Resume")
  wait(1500ms)
  expect tab.texts(css("[data-fish=duchess] .speech")) == ["Is that it?"]
  expect tab.texts(css("[data-fish=duchess] .change")) == ["Pip +6"]
  expect tab.texts(css(".in-line .change")) == ["Pip +1"; 4] and tab.count(css(".change")) == 5
  expect tab.texts(css(".news li")) == ["Pip got too full to finish Duchess, with 4 watching."]
}

test "parasites go from the drawing as they're eaten" {
  tab = open_paused_day()
  tab.click("Resume")
  wait(2500ms)
  for left in reverse 0..=4 {
    expect tab.count(css("[data-fish=tango] .parasite")) == left
    expect tab.count(css("[data-fish=bruno] .parasite")) == 5
    wait(1s)
  }
}

test "a click on a fish in line waves it forward, and only a traveler has a fuse" {
  tab = open_paused_day()
  tab.click("Resume")
  wait(4500ms)
  tab.click("Pause")
  tab.click(css("[data-fish=dotty] .body"))
  expect tab.texts(css(".wave")) == ["Dotty", "Bruno", "Marmalade", "Paloma leaves in 5"]
  expect tab.attribute(css(".fuse"), "width") == "42"
}

test "a sent fish is marked in the picture, until its order ends" {
  tab = open_with(seed_7_untaught.at_beat(6))
  for step in ["Send Bruno to Nori", "Send Dotty to Pip"] { tab.click(step) }
  tab.reload()
  expect tab.texts(css("[data-fish=bruno] .sent")) == ["for Nori"]
  expect tab.texts(css(".scene .sent")) == ["for Nori", "for Pip"]
  tab.click("Send Dotty to either")
  expect tab.texts(css(".scene .sent")) == ["for Nori"]
  tab.click("Resume")
  wait(2500ms)
  expect tab.count(css(".scene .sent")) == 0
}

test "a break has a sign and a nap has a snore, once the customer has gone" {
  var season = seed_7_untaught.at_beat(4)
  for _ in 0..3 { season.give_snack(:pip) }
  tab = open_with(season)
  tab.click("Put Pip on a break")
  expect tab.texts(css("[data-cleaner=pip] text")) == ["Pip"]
  tab.click("Resume")
  wait(3500ms)
  expect tab.texts(css("[data-cleaner=pip] text")) == ["Pip", "On a break"]
  expect tab.texts(css("[data-cleaner=nori] text")) == ["Nori"]
  tab.click("Call Pip back")
  expect tab.texts(css("[data-cleaner=pip] text")) == ["Pip", "z Z z"]
}

test "the ninth fish in line has its name and its fuse in the picture" {
  set_time_limit(2m)
  tab = open_with(Plan { seed: 41, lessons: :coached, meals: [:feast; 2] }.at_beat(23, day: 10))
  expect tab.texts(css(".wave"))[8] == "Captain leaves in 7"
  picture = tab.bounding_box(css(".scene"))
  for label in tab.bounding_boxes(css("[data-fish=captain] :is(.name, .fuse)")) {
    expect label.y + label.height <= picture.y + picture.height
  }
}

// This many fish are in line. Each has a grudge or an order, which is the lowest of its labels.
fn line_of(length: Int) -> Season {
  season = seed_7_untaught.at_opening()
  var station = copy season.station
  for fish in Fish.all[..length] {
    station.crowd.put(fish, :waiting(0, 0))
    station.visits.extend([visit(:pip, fish, :nibbled); 2])
    if Int(fish) % 2 == 1 { station.orders.sent[Int(fish)] = :nori }
  }

  Save(season).edited("station", station).season()
}

test "a line of any length fits in the picture, with all its labels" {
  set_time_limit(2m)
  tab = open_paused_day()
  tab.set_reduced_motion(true)  // The fish are at their places at once.
  tab.resize(each(360, 1280), 800)
  for length in 1..=Fish.all.size {
    store_season(tab, line_of(length))
    picture = tab.bounding_box(css(".scene"))
    boxes = tab.bounding_boxes(css(".in-line"))
    expect boxes.size == length and tab.count(css(".in-line :is(.grudge, .sent)")) == length
    for box in boxes {
      expect picture.x <= box.x and box.x + box.width <= picture.x + picture.width
      expect picture.y <= box.y and box.y + box.height <= picture.y + picture.height
    }
  }
}

// One fish is right above another: in the chairs, in a line of two rows, and in one of three.
fn stacked(upper: Fish, lower: Fish) -> List<Season> {
  others = Fish.all.filter(fish => fish != upper and fish != lower)
  order = [upper][..] + others[..3] + [lower] + others[3..]
  full = line_of(12)
  [0, 8, 12].map(length => {
    var station = copy full.station
    for at, fish in order {
      station.crowd.put(fish, if at < length { :waiting(0, at) } else { :away })
    }

    for fish in order[length..] { station.orders.sent[Int(fish)] = none }
    if length == 0 {
      station.crowd.put(upper, :being_cleaned(:pip, 0))
      station.crowd.put(lower, :being_cleaned(:nori, 0))
    }

    Save(full).edited("station", station).season()
  })
}

test "no customer's name or label overlaps a customer, however tall their fins are" {
  set_time_limit(2m)
  tall = [Fish.luna, :duchess, :bristle, :captain]
  var seasons: List<Season> = [seed_7_hearty.at_morning(day: 10)]
  for upper in tall {
    for lower in tall.filter(fish => fish != upper) { seasons.extend(stacked(upper, lower)) }
  }

  tab = open_paused_day()
  tab.set_reduced_motion(true)
  tab.resize(each(360, 1280), 800)
  for season in seasons {
    store_season(tab, season)
    drawn = tab.bounding_boxes(css("[data-fish] :is(.body, .fins, .tail)"))
    for label in tab.bounding_boxes(css("[data-fish] :is(.name, .grudge, .sent)")) {
      expect not drawn.any(part => part.overlaps(label))
    }
  }
}

test "a traveler that gives up is seen at the wreck" {
  tab = open_paused_day()
  tab.click("Skip to dusk")
  expect tab.count(css("[data-fish=paloma] .distant")) == 1
  expect tab.texts(css("[data-fish] .name")) == ["Bruno", "Dotty", "Marmalade", "Duchess", "Tango"]
}

test "the coral blooms and the rank rises with the reputation" {
  (day, reputation, rank, blooms) = each(
    (1, "3", "Just a rock", 7),
    (4, "16", "A hole in the wall", 10),
    (7, "34", "Worth a stop", 11),
    (10, "57", "A local favorite", 14),
  )
  tab = open_with(seed_7_hearty.at_dusk(day: day))
  expect tab.texts(css("#reputation b")) == [reputation] and tab.is_visible(rank)
  expect tab.count(css(".blooming")) == blooms
}

// What the cards show, with Pip's and then Nori's figure for each fish.
fn opinions_on_cards(tab: BrowserTab) -> List<Int> {
  tab.texts(css(".opinion b")).filter_map(figure => figure.replace("−", "-").to_int())
}

// A day that has just opened, played to one beat before one of its visits ends.
fn before_an_ending(opened: Season, choice: u8) -> Season {
  today = at_dusk(opened).station.visits.filter(visit => visit.day == opened.station.day)
  if today.is_empty() { return opened }
  at_beat(opened, today[Int(choice) % today.size].beat - 1)
}

// By the last day, many opinions are at one end or near it.
test "each figure in the picture is how far that fish's card moved" (seed: u32, choice: u8) {
  set_time_limit(2m)
  opened = Plan { seed, lessons: :coached, meals: [:hearty; 2] }.at_opening(day: 10)
  tab = open_with(before_an_ending(opened, choice))
  before = opinions_on_cards(tab)
  tab.click("Resume")
  wait(1500ms)
  after = opinions_on_cards(tab)
  for fish in Fish.all {
    var expected = List<Text>()
    for who in Wrasse.all {
      at = 2 * Int(fish) + Int(who)
      change = after[at] - before[at]
      if change != 0 { expected.push("{who.title} {words.signed(change)}") }
    }

    expect tab.texts(css("[data-fish={fish.name}] .change")) == expected
  }
}

// Each line of sight, as in "Bruno > Paloma", with a "!" if it's shocked. An end of a line belongs
// to the fish that's drawn nearest to it.
fn lines_of_sight(tab: BrowserTab) -> List<Text> {
  season = saved_season(tab)
  var lines = List<Text>()
  for n in 1..=tab.count(css(".gaze")) {
    path = ".gaze:nth-last-of-type({n})"
    d = tab.attribute(css(path), "d") else panic("a line has no path")
    ends = d[1..].split('L').list().map(point => fish_nearest(season, point))
    lines.push(line_of_sight(ends[0], ends[1], tab.count(css("{path}.shocked")) == 1))
  }

  lines.sorted()
}

fn line_of_sight(from: Fish, to: Fish, is_shocked: Bool) -> Text {
  "{from.title} > {to.title}{if is_shocked { "!" } else { "" }}"
}

fn fish_nearest(season: Season, point: Str) -> Fish {
  xy = point.split(' ').list().filter_map(number => number.to_float())
  Fish.all.min_by(fish => {
    pose = staging.customer_pose(season, fish)
    (pose.x - xy[0]).hypot(pose.y - xy[1])
  }) else panic("the cast is empty")
}

test "shocked lines come from those who saw the nibble, and not from the line as it is now" {
  (seed, beat, victim, expected) = each(
    // All four in line have only just joined it.
    (3, 4, Fish.paloma, ""),
    // Tango has only just joined.
    (2, 5, Fish.bruno, "Duchess > Bruno!, Marmalade > Bruno!, Paloma > Bruno!"),
    // Paloma has just left for the shrimp.
    (4, 12, Fish.bruno, "Paloma > Bruno!"),
  )
  tab = open_with(Plan { seed: u32(seed), lessons: :coached }.at_beat(beat))
  expect tab.texts(css("[data-fish={victim.name}] .speech")) == ["OUCH!"]
  expect lines_of_sight(tab).filter(line => line.contains("> {victim.title}")).join(", ")
    == expected
}

// The answer comes from watching the fish before and after the beat, and not from the record.
test "a visit's end is seen by those who were in line, and one that goes on by those who are" (
  seed: u32,
  choice: u8,
) {
  set_time_limit(2m)
  before =
    before_an_ending(Plan { seed, lessons: :coached }.at_opening(day: 1 + Int(seed) % 5), choice)
  after = at_beat(before, before.station.beat + 1)
  var expected = List<Text>()
  for customer in Fish.all {
    (watching, is_shocked) = if after.station.crowd.place(customer) is :being_cleaned(_, _) {
      (after.station.crowd.line(), false)
    } else if before.station.crowd.place(customer) is :being_cleaned(_, _) {
      was_nibbled = after.station.parasites.on(customer) == before.station.parasites.on(customer)
      (before.station.crowd.line(), was_nibbled)
    } else {
      continue
    }

    for fish in watching { expected.push(line_of_sight(fish, customer, is_shocked)) }
  }

  expect lines_of_sight(open_with(after)) == expected.sorted()
}
