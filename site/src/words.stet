// The sentences that describe what has happened.
import ./rules/cast { Fish }
import ./rules/crowd { Farewell }
import ./rules/opinion { Visit, trusts }
import ./rules/station { Station }

pub const no_winning_back =
  "No fish trusts Pip or Nori any more, so none can be won back this season."

pub data Headline { beat: Int, fish: Fish, text: Text, is_good: Bool }

pub table rank(reputation: Int) -> Str {
  0..=9   => "Just a rock"
  10..=24 => "A hole in the wall"
  25..=44 => "Worth a stop"
  45..=64 => "A local favorite"
  65..=79 => "The pride of the reef"
  else    => "A legend of the seven seas"
}

// Today's news, with the latest first.
pub fn headlines(station: Station) -> List<Headline> {
  var news = station.visits.filter(visit => visit.day == station.day).map(visit_headline)
  for fish in Fish.all {
    :gone(why, beat) = station.crowd.place(fish) else continue
    reason = why_it_left(why) else continue
    news.push(Headline { beat, fish, text: "{fish.title} {reason}.", is_good: false })
  }

  news.sort_with((one, other) => one.beat > other.beat)
  news
}

table why_it_left(why: Farewell) -> Str? {
  :served      => none
  :impatient   => "couldn't wait, and left for the shrimp"
  :distrustful => "trusts neither of them, and left for the shrimp"
  :closed      => "was still in line at closing time"
}

fn visit_headline(visit: Visit) -> Headline {
  seen_by = if visit.witnesses.is_empty() { "" } else { ", with {visit.witnesses.size} watching" }
  Headline {
    beat: visit.beat,
    fish: visit.customer,
    text: "{deed(visit, visit.customer.title)}{seen_by}.",
    is_good: visit.ending != :nibbled,
  }
}

pub fn deed(visit: Visit, customer: Str) -> Text {
  cleaner = visit.cleaner.title
  match visit.ending {
    :spotless => "{cleaner} left {customer} spotless"
    :unfinished => "{cleaner} got too full to finish {customer}"
    :nibbled => "{cleaner} nibbled {customer}"
  }
}

// Why a fish in line lets others go ahead of it, if it does.
pub fn grudge(visits: [Visit], fish: Fish) -> Str? {
  match (trusts(visits, fish, :pip), trusts(visits, fish, :nori)) {
    (true, true) => none
    (false, true) => "avoids Pip"
    (true, false) => "avoids Nori"
    (false, false) => "only watching"
  }
}

// Gives a list such as "Bruno, Dotty and Luna".
pub fn names(fishes: [Fish]) -> Text {
  last = fishes.last() else return ""
  others = fishes[..fishes.size - 1].map(fish => fish.title).join(", ")
  if others.is_empty() { "{last.title}" } else { "{others} and {last.title}" }
}

pub fn signed(number: i128) -> Text {
  if number > 0 { "+{number}" } else if number < 0 { "−{-number}" } else { "0" }
}
