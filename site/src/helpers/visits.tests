import ../rules/cast { Fish, Wrasse }
import ../rules/opinion { Ending, Visit }

// A made-up visit. Unless it's given a day, it was before the season began, and isn't in the news
// or the logbook.
pub fn visit(
  cleaner: Wrasse,
  customer: Fish,
  ending: Ending,
  day: Int = 0,
  beat: Int = 1,
  eaten: Int = 0,
  take witnesses: List<Fish> = [],
) -> Visit {
  Visit { day, beat, cleaner, customer, eaten, ending, witnesses }
}
