// What's true of every season, at any moment. Season claims these, so each move is proved to keep
// them, and a save that breaks one isn't loaded.
import ./limits { are_visits_in_limits, has_room_for_nights, is_logbook_in_limits }
import ./logbook { Entry }
import ./orders { Orders }
import ./season { Phase, last_day }
import ./station { Station, last_beat }

// Every day is over by the last beat. Morning is before the first, dusk is once everyone has gone,
// and the end is on the last day.
pub spec fn is_clock_right(phase: Phase, station: Station) -> Bool {
  station.is_on_schedule() and match phase {
    :morning => station.beat == 0
    :open => station.beat < last_beat
    :evening => station.crowd.has_dispersed()
    :over => station.crowd.has_dispersed() and station.day == last_day
  }
}

// The logbook has one entry for each day that has reached dusk, in order.
pub spec fn is_logbook_complete(phase: Phase, day: Int, logbook: [Entry]) -> Bool {
  logbook.size == day - (if phase is :morning | :open { 1 } else { 0 })
    and every i in 0..logbook.size { logbook[i].day == i + 1 }
}

// No count of parasites is negative, or more than a season could give.
pub spec fn are_counts_possible(station: Station, logbook: [Entry]) -> Bool {
  are_visits_in_limits(station)
    and has_room_for_nights(station.parasites, last_day - station.day)
    and is_logbook_in_limits(logbook, station)
}

// Nobody is sent anywhere or on a break unless the station is open.
pub spec fn are_orders_possible(phase: Phase, station: Station) -> Bool {
  station.are_orders_valid() and match phase {
    :morning => station.orders == Orders {}
    :open => true
    :evening | :over => station.orders.breaks == [false; 2]
  }
}
