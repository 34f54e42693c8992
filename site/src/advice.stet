// The hermit crab's tip at dusk, which is about whatever went most wrong that day.
import ./rules/attendance { will_come }
import ./rules/cast { Fish, Wrasse }
import ./rules/opinion { Ending, nobody_trusts, trusts }
import ./rules/season { last_day }
import ./rules/station { Station }
import ./words { no_winning_back, names }

// What happened, and what to do about it tomorrow, if anything can be done.
data Tip { report: Text, advice: Text? = none }

pub fn tip(station: Station) -> Text {
  // A season that's lost is said to be, whatever the day was like.
  claim if every fish: Fish {
    every who: Wrasse { not trusts(station.visits, fish, who) }
  } {
    result.ends_with("No fish trusts Pip or Nori any more, so none can be won back this season.")
  }

  Tip { report, advice } = about_the_day(station)
  if nobody_trusts(station.visits) { return "{report} {no_winning_back}" }
  if station.day < last_day and advice is some(remedy) { "{report} {remedy}" } else { report }
}

fn about_the_day(station: Station) -> Tip {
  nibblers = culprits(station, :nibbled)
  quitters = culprits(station, :unfinished)
  hurried = Fish.all.filter(fish => station.crowd.place(fish) is :gone(:impatient, _))
  faithless =
    Fish.all.filter(fish => station.crowd.place(fish) is :elsewhere | :gone(:distrustful, _))
  shut_out = Fish.all.filter(fish => station.crowd.place(fish) is :gone(:closed, _))

  // A nibble does about twice the damage that the other mishaps do.
  if 2 * nibblers.size >= max(quitters.size, hurried.size) and most_often(nibblers) is some(who) {
    return about_nibbling(station, who, nibblers.count(other => other == who))
  }

  if quitters.size >= hurried.size and most_often(quitters) is some(who) {
    return Tip {
      report: "{who.title} got too full to finish the job.",
      advice: if can_eat_less(station, who) {
        "Try a smaller breakfast, or none."
      } else {
        "Give {who.title} a break between customers."
      },
    }
  }

  if not hurried.is_empty() { return about_hurry(station, hurried) }
  if not faithless.is_empty() { return about_lost_faith(station, faithless) }
  if not shut_out.is_empty() {
    verb = if shut_out.size == 1 { "was" } else { "were" }
    return about_leaving(station, shut_out, "{verb} still in line at closing time", none)
  }

  Tip {
    report: "Not a scale out of place.",
    advice: "Keep up the lessons, since they fade overnight.",
  }
}

// The cleaner at each of today's visits that ended this way.
fn culprits(station: Station, ending: Ending) -> List<Wrasse> {
  station.visits
    .filter(visit => visit.day == station.day and visit.ending == ending)
    .map(visit => visit.cleaner)
}

fn most_often(cleaners: [Wrasse]) -> Wrasse? {
  cleaners.max_by(who => cleaners.count(other => other == who))
}

fn can_eat_less(station: Station, who: Wrasse) -> Bool { station.cleaner(who).meal != :skipped }

fn about_nibbling(station: Station, who: Wrasse, nibbles: Int) -> Tip {
  training = station.cleaner(who).training
  lesson = if training.patience <= training.poise + 40 { "patience" } else { "poise" }
  or_feed = if station.cleaner(who).meal == :feast { "" } else { ", or serve a bigger breakfast" }
  victims = nibbles.with_noun("customer", "customers")
  Tip {
    report: "{who.title} has a taste for slime, and nibbled {victims}.",
    advice: "Teach some {lesson}{or_feed}.",
  }
}

fn about_hurry(station: Station, hurried: [Fish]) -> Tip {
  and_feed_less = match Wrasse.all.filter(who => can_eat_less(station, who)) {
    [] => ""
    [who] => ", and keep {who.title} hungry enough to stay awake"
    else => ", and keep the cleaners hungry enough to stay awake"
  }

  about_leaving(station, hurried, "couldn't wait", "Wave travelers to the front{and_feed_less}.")
}

// If the player's orders had a part in it, that goes in the report, so that it's said on the last
// day too.
fn about_leaving(station: Station, leavers: [Fish], fate: Str, advice: Text?) -> Tip {
  report = "{names(leavers)} {fate}."
  idlers = Wrasse.all.filter(who => leavers.any(fish => station.orders.kept_idle(who, fish)))
  if idlers.is_empty() { return Tip { report, advice } }
  Tip { report: "{report} Your orders kept {idlers.map(who => who.title).join(" and ")} idle." }
}

fn about_lost_faith(station: Station, faithless: [Fish]) -> Tip {
  // They come every other day, so with one day left, some won't be back.
  returning = faithless.filter(
    fish => station.day + 1 < last_day or will_come(station.visits, fish, last_day)
  )
  Tip {
    report: "{names(faithless)} had lost faith in both cleaners, and went to the shrimp.",
    advice: if returning.is_empty() {
      none
    } else {
      "{names(returning)} will look in again, so let the line see honest work."
    },
  }
}
