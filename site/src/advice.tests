import ./helpers/page { no_way_back }
import ./helpers/seasons { Plan, seed_7_untaught }
import ./helpers/visits { visit }
import ./rules/cleaner { Meal }
import ./rules/orders { Orders }

test "the tip is about today's worst problem" {
  var station = Station { day: 2 }
  station.visits.push(visit(:pip, :bruno, :nibbled, day: 1))
  expect tip(station).starts_with("Not a scale")
  station.crowd.put(:bruno, :elsewhere)
  expect tip(station).starts_with("Bruno had lost faith")
  for fish in [Fish.tango, Fish.dash, Fish.luna] { station.crowd.put(fish, :gone(:impatient, 9)) }
  expect tip(station).starts_with("Tango, Dash and Luna couldn't wait.")
  station.visits.push(visit(:pip, :bruno, :unfinished, day: 2))
  expect tip(station).starts_with("Tango, Dash and Luna couldn't wait.")
  for _ in 0..2 {
    station.visits.push(visit(:pip, :bruno, :unfinished, day: 2))
  }

  expect tip(station).starts_with("Pip got too full")
  for who in [Wrasse.pip, Wrasse.nori, Wrasse.nori] {
    station.visits.push(visit(who, :bruno, :nibbled, day: 2))
  }

  expect tip(station)
    .starts_with("Nori has a taste for slime, and nibbled 2 customers. Teach some patience")
  station.cleaners[1].training.patience = 80
  expect tip(station).contains("poise")
}

test "everyone who was still in line at closing time is named" {
  var station = Station {}
  for fish in [Fish.bruno, Fish.dotty] { station.crowd.put(fish, :gone(:closed, 48)) }
  expect tip(station) == "Bruno and Dotty were still in line at closing time."
}

// Each bit of `mishaps` says whether one thing went wrong that day.
fn dusk_after(day: Int, meals: [Meal], mishaps: Int) -> Station {
  var station = Station { day }
  for who in Wrasse.all {
    station.cleaners[Int(who)].meal = meals[Int(who)]
    if (mishaps >> Int(who)) & 1 == 1 {
      station.visits.push(visit(who, :bruno, :nibbled, day: day))
    }

    if (mishaps >> (2 + Int(who))) & 1 == 1 {
      station.visits.push(visit(who, :bruno, :unfinished, day: day))
    }

    // Long ago, Tango and Marmalade lost faith in both.
    for fish in [Fish.tango, :marmalade, :marmalade] {
      station.visits.push(visit(who, fish, :nibbled))
    }
  }

  if mishaps & 16 != 0 { station.crowd.put(:paloma, :gone(:impatient, 9)) }
  if mishaps & 32 != 0 { station.crowd.put(:tango, :gone(:distrustful, 9)) }
  if mishaps & 64 != 0 { station.crowd.put(:marmalade, :elsewhere) }
  if mishaps & 128 != 0 { station.crowd.put(:dotty, :gone(:closed, 48)) }
  station
}

fn fish_in(sentence: Str) -> List<Fish> { Fish.all.filter(fish => sentence.contains(fish.title)) }

fn has_lost_faith(station: Station, fish: Fish) -> Bool {
  station.crowd.place(fish) is :elsewhere | :gone(:distrustful, _)
}

fn expect_true_of_the_day(report: Str, station: Station) {
  mishaps = station.visits.filter(it => it.day == station.day and it.ending != :spotless)
  blamed = mishaps.filter(it => report.starts_with(it.cleaner.title))
  hurried = Fish.all.filter(fish => station.crowd.place(fish) is :gone(:impatient, _))
  faithless = Fish.all.filter(fish => has_lost_faith(station, fish))
  shut_out = Fish.all.filter(fish => station.crowd.place(fish) is :gone(:closed, _))
  if report.contains("slime") {
    expect blamed.any(it => it.ending == :nibbled)
  } else if report.contains("too full") {
    expect blamed.any(it => it.ending == :unfinished)
  } else if report.contains("couldn't wait") {
    expect not hurried.is_empty() and fish_in(report) == hurried
  } else if report.contains("lost faith") {
    expect not faithless.is_empty() and fish_in(report) == faithless
  } else {
    expect mishaps.is_empty() and hurried.is_empty() and faithless.is_empty()
    expect fish_in(report) == shut_out
    expect report.contains(if shut_out.is_empty() { "Not a scale" } else { "closing time" })
  }
}

// Advice is given wherever it can be followed, and nowhere else.
fn expect_can_be_followed(advice: Str, report: Str, station: Station) {
  for who in Wrasse.all {
    meal = station.cleaner(who).meal
    if report.starts_with(who.title) {
      expect advice.contains("bigger") == (report.contains("slime") and meal != :feast)
      expect advice.contains("smaller") == (report.contains("too full") and meal != :skipped)
      expect (advice == "Give {who.title} a break between customers.")
        == (report.contains("too full") and meal == :skipped)
    }

    is_kept_hungry = advice.contains("cleaners hungry") or advice.contains("{who.title} hungry")
    expect is_kept_hungry == (report.contains("couldn't wait") and meal != :skipped)
  }

  // A fish that has lost faith only comes every other day, and the season may end first.
  returning = Fish.all.filter(
    fish => has_lost_faith(station, fish) and (station.day < 9 or Int(fish) % 2 == 0)
  )
  expect advice.contains("honest work") == (report.contains("lost faith") and returning.size > 0)
  expect fish_in(advice).all(fish => returning.has(fish))
}

test "whatever went wrong, the tip is true of the day, and advises only what can still be done" {
  day = each(1, 8, 9, 10)
  for meals in Meal.all.flat_map(pip => Meal.all.map(nori => [pip, nori])) {
    for mishaps in 0..256 {
      station = dusk_after(day, meals, mishaps)
      said = tip(station)
      (report, advice) = said.cut_text(". ")
      expect_true_of_the_day(report, station)
      if day == 10 {
        expect advice is none
      } else {
        expect_can_be_followed(advice else "", report, station)
      }
    }
  }
}

test "a cleaner that got too full on no breakfast is advised a break" {
  season = Plan { seed: 10, lessons: :coached, meals: [:hearty, :skipped] }.at_dusk(day: 7)
  expect tip(season.station)
    == "Nori got too full to finish the job. Give Nori a break between customers."
}

test "orders are blamed in place of advice, and only on the day that they were given" {
  var season = seed_7_untaught.at_opening()
  for who in Wrasse.all { season.set_break(who, true) }
  season.skip_to_dusk()
  expect tip(season.station)
    == "Paloma and Tango couldn't wait. Your orders kept Pip and Nori idle."
  season.sleep()
  expect season.station.orders == Orders {}
}

// A day on which this fish is alone in line, and leaves at the next beat.
fn last_chance(fish: Fish, day: Int = 1) -> Station {
  var station = Station { day, beat: if fish.kind == :local { 47 } else { 7 } }
  station.crowd.put(fish, :waiting(1, 1))
  station
}

fn tip_after_a_beat(take station: Station) -> Text {
  station.tick([99, 99])
  tip(station)
}

test "a send is blamed if the other cleaner was idle, for a hurry or at closing time, on any day" {
  (fish, report) = each(
    (Fish.tango, "Tango couldn't wait."),
    (Fish.bruno, "Bruno was still in line at closing time."),
  )
  (chosen, other) = each((Wrasse.pip, "Nori"), (Wrasse.nori, "Pip"))
  var station = last_chance(fish, day: each(1, 10))
  station.orders.sent[Int(fish)] = chosen
  station.cleaners[Int(chosen)].hunger = 11
  expect tip_after_a_beat(station) == "{report} Your orders kept {other} idle."
}

test "a break isn't blamed if the cleaner couldn't have called that fish anyway" {
  var station = last_chance(:tango)
  station.orders.breaks = [true; 2]
  match each("napping", "cleaning", "saying goodbye", "distrusted") {
    "napping" => station.cleaners[0].hunger = 11
    "cleaning" => station.crowd.put(:bruno, :being_cleaned(:pip, 0))
    "saying goodbye" => station.crowd.put(:bruno, :finished(:pip, 7))
    else => station.visits.push(visit(:pip, :tango, :nibbled))
  }

  expect tip_after_a_beat(station) == "Tango couldn't wait. Your orders kept Nori idle."
}

test "only the beat on which a fish left counts, and only the fish that are named" {
  var station = seed_7_untaught.at_opening().station
  while not station.crowd.has_dispersed() {
    // Both are called back just in time for the travelers, but two locals are waved ahead of them.
    station.orders.breaks = [station.beat != 7; 2]
    for fish in [Fish.bruno, :dotty] { station.crowd.wave_forward(fish) }
    station.tick([99, 99])
  }

  expect station.crowd.place(:duchess) == :gone(:closed, 48)
  expect station.orders.kept_idle(:pip, :duchess)
  expect tip(station).starts_with("Paloma and Tango couldn't wait. Wave travelers")
}

test "in a lost season the report stays and the advice goes, and one fish's trust prevents that" {
  (day, holdout) = (each(1, 8, 9, 10), each(Fish.bruno, Fish.luna))
  trusted = each(Wrasse.all)
  for mishaps in 0..256 {
    var station = dusk_after(day, [:light, :skipped], mishaps)
    as_usual = tip(station)
    for fish in Fish.all {
      for who in Wrasse.all {
        if (fish, who) != (holdout, trusted) {
          station.visits.extend([visit(who, fish, :nibbled); 2])
        }
      }
    }

    // Bruno is the one whom the day's nibbles were taken from, so he needs winning back.
    station.visits.extend([visit(trusted, holdout, :spotless); 2])
    expect tip(station) == as_usual

    station.visits.extend([visit(trusted, holdout, :nibbled); 4])
    (report, _) = as_usual.cut('.')
    expect tip(station) == "{report}. {no_way_back}"
  }
}
