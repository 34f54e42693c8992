// How a customer judges a cleaner. An opinion is never stored. It's worked out from the record of
// visits each time, so there's nowhere for gossip to get in.
import json { Json }
import ./cast { Fish, Kind, Wrasse }

// How a visit ended, and what that counts for with its customer and with those who saw it.
pub table Ending | felt: i8 | seen: i8 {
  spotless       | 20       | 5
  unfinished     | 6        | 1
  nibbled        | -20      | -6
}

pub Ending is Json

pub data Visit {
  day: Int,
  beat: Int,
  cleaner: Wrasse,
  customer: Fish,
  eaten: Int,
  ending: Ending,
  witnesses: List<Fish>,
}

pub Visit is Json

pub type Opinion = Int where -100 <= it <= 100

// Whether this fish had the visit, or saw it end.
pub fn Visit.is_known_to(self, fish: Fish) -> Bool { @customer == fish or @witnesses.has(fish) }

// What this visit is worth to `fish`'s opinion of `cleaner`. There may not be room for all of it,
// so the page shows its `impression` instead.
fn Visit.credit(self, fish: Fish, cleaner: Wrasse) -> Int {
  if @cleaner != cleaner { return 0 }
  if @customer == fish { @ending.felt } else if @witnesses.has(fish) { @ending.seen } else { 0 }
}

// Each visit moves an opinion from where it stood, so nothing is stored beyond either end.
spec fn opinion_after(visits: [Visit], fish: Fish, cleaner: Wrasse) -> Int {
  last = visits.last() else return 0
  was = opinion_after(visits[..visits.size - 1], fish, cleaner)
  (was + last.credit(fish, cleaner)).clamp(-100, 100)
}

pub fn opinion(visits: [Visit], fish: Fish, cleaner: Wrasse) -> Opinion {
  claim result == opinion_after(visits, fish, cleaner)

  var score: Opinion = 0
  for visit in visits {
    score = (score + visit.credit(fish, cleaner)).clamp(-100, 100)
  }

  score
}

// How far the visit at this position really moved `fish`'s opinion of its cleaner.
pub fn impression(visits: [Visit], at: Int, fish: Fish) -> Int {
  cleaner = visits[at].cleaner
  opinion(visits[..at + 1], fish, cleaner) - opinion(visits[..at], fish, cleaner)
}

// A traveler has other stations to choose from, and so puts up with less.
pub table breaking_point(kind: Kind) -> Opinion {
  :local    => -30
  :traveler => -20
}

pub fn trusts(visits: [Visit], fish: Fish, cleaner: Wrasse) -> Bool {
  // Its own opinion decides: a local gives up on a cleaner at −30, and a traveler at −20.
  claim result == (opinion(visits, fish, cleaner) > if fish.kind == :local { -30 } else { -20 })

  opinion(visits, fish, cleaner) > breaking_point(fish.kind)
}

pub fn trusts_either(visits: [Visit], fish: Fish) -> Bool {
  claim result == any who: Wrasse { trusts(visits, fish, who) }

  trusts(visits, fish, :pip) or trusts(visits, fish, :nori)
}

// A fish that has yet to arrive has no opinion, and so still counts as trusting.
pub fn nobody_trusts(visits: [Visit]) -> Bool {
  claim result == every fish: Fish {
    every who: Wrasse { not trusts(visits, fish, who) }
  }

  not Fish.all.any(fish => trusts_either(visits, fish))
}

// What a customer thinks of the station as a whole.
pub fn regard(visits: [Visit], fish: Fish) -> Int {
  (opinion(visits, fish, :pip) + opinion(visits, fish, :nori)) / 2
}

pub fn is_friend(visits: [Visit], fish: Fish) -> Bool { regard(visits, fish) >= 40 }

// The average regard across the reef, where a stranger or a critic counts as 0.
pub fn reputation(visits: [Visit]) -> Int {
  Fish.all.sum(fish => max(regard(visits, fish), 0)) / Fish.all.size
}

spec fn known_visits(visits: [Visit], fish: Fish, cleaner: Wrasse) -> [Visit] {
  visits.filter(it => it.cleaner == cleaner and (it.customer == fish or it.witnesses.has(fish)))
}

// Two histories give a fish the same opinion of a cleaner if they agree on the visits to that
// cleaner that it had or saw, however else they differ.
pub proof fn only_known_visits_count(ours: [Visit], theirs: [Visit], fish: Fish, cleaner: Wrasse) {
  require known_visits(ours, fish, cleaner) == known_visits(theirs, fish, cleaner)
  claim opinion(ours, fish, cleaner) == opinion(theirs, fish, cleaner)
}

// Whether this fish had and saw the same visits in two histories, however else they differ.
pub spec fn look_alike_to(fish: Fish, ours: [Visit], theirs: [Visit]) -> Bool {
  known_visits(ours, fish, :pip) == known_visits(theirs, fish, :pip)
    and known_visits(ours, fish, :nori) == known_visits(theirs, fish, :nori)
}

// Gossip can't change whom a fish trusts, or what it thinks of the station.
pub proof fn judgment_ignores_gossip(ours: [Visit], theirs: [Visit], fish: Fish) {
  require look_alike_to(fish, ours, theirs)
  claim every who: Wrasse { trusts(ours, fish, who) == trusts(theirs, fish, who) }
  claim trusts_either(ours, fish) == trusts_either(theirs, fish)
  claim regard(ours, fish) == regard(theirs, fish)
  claim is_friend(ours, fish) == is_friend(theirs, fish)

  only_known_visits_count(ours, theirs, fish, :pip)
  only_known_visits_count(ours, theirs, fish, :nori)
}

// No amount of goodwill makes a nibble free, and no grudge is too deep for honest work to ease.
pub proof fn no_visit_is_wasted(visits: [Visit], fish: Fish, cleaner: Wrasse) {
  require visits.size > 0

  spec last = visits[visits.size - 1]
  spec was = opinion(visits[..visits.size - 1], fish, cleaner)
  spec now = opinion(visits, fish, cleaner)
  claim if last.cleaner == cleaner and (last.customer == fish or last.witnesses.has(fish)) {
    if last.ending == :nibbled { now < was or now == -100 } else { now > was or now == 100 }
  }
}

// Cheating never improves an opinion, and honest work never harms one.
pub proof fn honesty_is_never_punished(visits: [Visit], fish: Fish, cleaner: Wrasse) {
  require visits.size > 0

  spec was = opinion(visits[..visits.size - 1], fish, cleaner)
  spec now = opinion(visits, fish, cleaner)
  claim if visits[visits.size - 1].ending == :nibbled { now <= was } else { now >= was }
}
