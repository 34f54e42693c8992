// The hermit crab's tip at dusk, which is about whatever went most wrong that day.
import ./rules/cast { Fish, Wrasse }
import ./rules/opinion { Ending }
import ./rules/station { Station }
import ./words { names }

pub fn tip(station: Station) -> Text {
  nibblers = culprits(station, :nibbled)
  quitters = culprits(station, :unfinished)
  hurried = Fish.all.filter(fish => station.crowd.place(fish) is :gone(:impatient, _))

  // A nibble does about twice the damage that the other mishaps do.
  if 2 * nibblers.size >= max(quitters.size, hurried.size) and most_often(nibblers) is some(who) {
    return about_nibbling(station, who)
  }

  if quitters.size >= hurried.size and most_often(quitters) is some(who) {
    return "{who.title} got too full to finish the job. Try a smaller breakfast, or none."
  }

  if not hurried.is_empty() {
    return "{names(hurried)} couldn't wait. Wave travelers to the front, and keep the cleaners hungry enough to stay awake."
  }

  if Fish.all.any(fish => station.crowd.place(fish).is_lost_business()) {
    "Those who've lost faith look in every other day. Let them see honest work."
  } else {
    "Not a scale out of place. Keep up the lessons, since they fade overnight."
  }
}

// The cleaner at each of today's visits that ended this way.
fn culprits(station: Station, ending: Ending) -> List<Wrasse> {
  station.visits
    .filter(visit => visit.day == station.day and visit.ending == ending)
    .map(visit => visit.cleaner)
}

fn most_often(cleaners: [Wrasse]) -> Wrasse? {
  cleaners.max_by(who => cleaners.count(other => other == who))
}

fn about_nibbling(station: Station, who: Wrasse) -> Text {
  training = station.cleaner(who).training
  lesson = if training.patience <= training.poise + 40 { "patience" } else { "poise" }
  "{who.title} has a taste for slime. Teach some {lesson}, or serve a bigger breakfast."
}
