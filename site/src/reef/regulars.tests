import test_tabs { BrowserTab, css, wait }
import ../helpers/page { open_paused_day, open_with, saved_season }
import ../helpers/saves { morning_after }
import ../helpers/seasons { Plan, at_beat }
import ../helpers/visits { visit }
import ../rules/opinion { Ending, Visit }
import ../rules/season { Season }

with test_tabs

test "each card has its own fish's health and opinions" {
  tab = open_paused_day()
  expect tab.count(css(".expected")) == 6
  expect tab.texts(css("#bruno .standing")) == ["No opinion yet"]
  tab.click("Skip to dusk")
  expect tab.texts(css("#bruno b")) == ["56", "+14", "+5"]
  expect tab.texts(css("#duchess b")) == ["49", "−20", "0"]
  expect tab.texts(css("#tango b")) == ["56", "0", "+20"]
  expect tab.texts(css("#paloma b")) == ["49", "−6", "+5"]
  expect tab.count(css("#duchess .parasite")) == 2
  bar = tab.attribute(css("#duchess .negative"), "style") else ""
  expect bar.contains("left: 40%") and bar.contains("width: 10%")
}

test "a dossier lists just what its fish had or saw" {
  tab = open_paused_day()
  tab.click("Skip to dusk")
  tab.click("About Marmalade")
  expect tab.texts(css(".memories span")) == [
    "Nori left me spotless.",
    "I watched as Nori left Tango spotless.",
    "I watched as Pip nibbled Duchess.",
  ]
  expect tab.texts(css(".memories b")) == ["+20", "+5", "−6"]
}

test "the day waits while a dossier is open" {
  tab = open_paused_day()
  tab.click("Resume")
  tab.click("About Bruno")
  wait(10s)
  expect tab.is_visible("Nothing yet. Bruno hasn't had a visit, or seen one.")
  tab.click("Close")
  expect saved_season(tab).station.beat == 0 and tab.is_visible("Resume")
}

// The figures in the open dossier's memories of this cleaner, oldest first.
fn figures(tab: BrowserTab, who: Wrasse) -> Text {
  deeds = tab.texts(css(".memories span"))
  var found = List<Text>()
  for i, figure in reverse tab.texts(css(".memories b")) {
    if deeds[i].contains(who.title) { found.push(figure) }
  }

  found.join(" ")
}

test "a nibble costs a devoted fish in full, however much honest work came before" {
  tab = open_with(Plan { seed: 1, lessons: :coached, meals: [:hearty; 2] }.at_beat(24, day: 9))
  expect tab.texts(css("[data-fish=duchess] .change")) == ["Pip −20"]
  expect tab.texts(css("#duchess .opinion b"))[0] == "+80"
  tab.click("About Duchess")
  expect figures(tab, :pip) == "+5 +5 +5 +20 +5 +5 +20 +5 +20 +5 +5 0 0 0 −20"
  expect tab.count(css(".memories .bad")) == tab.count(css(".memories b", showing: "−"))
}

test "a visit that reaches +100 shows how far it got, and one that's already there shows nothing" {
  (sightings, shown, remembered) = each((19, "Nori +5", "+5 +5"), (20, "", "+5 0"))

  // With seed 7, Nori leaves Tango spotless at beat 6.
  var season =
    morning_after(List.filled(sightings, visit(:nori, :luna, :spotless, witnesses: [:tango])))
  season.open()
  tab = open_with(at_beat(season, 6))
  expect tab.texts(css("[data-fish=tango] .speech")) == ["Spotless!"]
  expect tab.texts(css("#tango .opinion b")) == ["0", "+100"]
  expect tab.texts(css("[data-fish=tango] .change")).join(", ") == shown
  tab.click("About Tango")
  expect figures(tab, :nori).ends_with(remembered)
}

test "a grudge stops at −100, and honest work counts from there" {
  // Three nibbles, seven that were seen, and one spotless visit that was seen make −97.
  var visits = List.filled(3, visit(:pip, :bruno, :nibbled))
  visits.push(visit(:pip, :luna, :spotless, witnesses: [:bruno]))
  visits.extend(List.filled(7, visit(:pip, :luna, :nibbled, witnesses: [:bruno])))
  expect opinion(visits, :bruno, :pip) == -97

  for ending in [Ending.nibbled, :nibbled, :spotless] {
    visits.push(visit(:pip, :luna, ending, witnesses: [:bruno]))
  }

  tab = open_with(morning_after(visits))
  expect tab.texts(css("#bruno .opinion b")) == ["−95", "0"]
  tab.click("About Bruno")
  expect figures(tab, :pip).ends_with("−6 −3 0 +5")
}

test "a famous station doesn't win back a fish that has seen none of its good work" {
  admirers = Fish.all.filter(fish => fish != :tango)
  var visits = List<Visit>()
  for who in Wrasse.all {
    visits.extend(List.filled(5, visit(who, :tango, :nibbled)))
    visits.extend(List.filled(20, visit(who, :luna, :spotless, witnesses: admirers)))
  }

  var season = morning_after(visits)
  season.open()
  tab = open_with(at_beat(season, 5))
  expect tab.texts(css("#reputation b"))[0].to_int() is some(80..=100)
  expect tab.texts(css("#tango .standing")) == ["Prefers the shrimp"]
  expect tab.texts(css("[data-fish=tango] .grudge")) == ["only watching"]
  expect tab.attribute(css("[data-fish=tango]"), "data-mood") == "wary"
  tab.click("Skip to dusk")
  expect saved_season(tab).station.crowd.place(:tango) is :gone(:distrustful, _)
  tab.click("Sleep until morning")
  expect tab.has_text(css(".forecast"), "Gone to the shrimp: Tango.")
}

test "a fish that has yet to arrive has a card with no name, which says when it will" {
  expect open_with(Season(7)).texts(css(".expected")) == [
    "A local who arrives on day 2",
    "A local who arrives on day 3",
    "A traveler who arrives on day 2",
    "A traveler who arrives on day 4",
    "A traveler who arrives on day 5",
    "A traveler who arrives on day 6",
  ]
}

test "a dossier says what its fish carries, and how much it will put up with" {
  (name, facts) = each(
    ("Bruno", "A local, carrying 5 parasites. Won't go to a cleaner at −30 or below."),
    ("Tango", "A traveler, carrying 4 parasites. Won't go to a cleaner at −20 or below."),
  )
  tab = open_with(Season(7))
  tab.click("About {name}")
  expect tab.texts(css(".dossier .facts")) == [facts]
}
