// The hermit crab's tip at dusk, which is about whatever went most wrong that day.
import ./rules/cast { Fish, Wrasse }
import ./rules/opinion { Ending }
import ./rules/station { Station }
import ./words { names }

pub fn tip(station: Station) -> Text {
  if worst_at(station, :nibbled) is some(who) { return about_nibbling(station, who) }
  if worst_at(station, :unfinished) is some(who) {
    return "{who.title} got too full to finish the job. Try a smaller breakfast, or none."
  }

  hurried = Fish.all.filter(fish => station.crowd.place(fish) is :gone(:impatient, _))
  if not hurried.is_empty() {
    return "{names(hurried)} couldn't wait. Wave travelers to the front, and keep the cleaners hungry enough to stay awake."
  }

  if Fish.all.any(fish => station.crowd.place(fish).is_lost_business()) {
    "Those who've lost faith look in every other day. Let them see honest work."
  } else {
    "Not a scale out of place. Keep up the lessons, since they fade overnight."
  }
}

// The cleaner with the most visits that ended this way today, if there were any.
fn worst_at(station: Station, ending: Ending) -> Wrasse? {
  culprits = station.visits
    .filter(visit => visit.day == station.day and visit.ending == ending)
    .map(visit => visit.cleaner)
  culprits.max_by(who => culprits.count(other => other == who))
}

fn about_nibbling(station: Station, who: Wrasse) -> Text {
  training = station.cleaner(who).training
  lesson = if training.patience <= training.poise + 40 { "patience" } else { "poise" }
  "{who.title} has a taste for slime. Teach some {lesson}, or serve a bigger breakfast."
}
