// Who may have a second turn, said of the record of visits. These rules check
// Station.is_owed_a_turn, so they mustn't call it.
import ./cast { Fish }
import ./opinion { Visit }
import ./station { Station }

spec fn turns(visits: [Visit], fish: Fish, day: Int) -> Int {
  visits.count(visit => visit.customer == fish and visit.day == day)
}

// It's a local that has had one visit today, which ended unfinished.
pub spec fn is_left_unfinished(station: Station, fish: Fish) -> Bool {
  fish.kind == :local
    and turns(station.visits, fish, station.day) == 1
    and every visit in station.visits {
      if visit.customer == fish and visit.day == station.day { visit.ending == :unfinished }
    }
}
