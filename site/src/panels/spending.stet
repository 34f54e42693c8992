import ../game

data Spent { time_stamp: F64, plates_left: Int }

// For a button that spends a plate at once. That can't be undone, so a double click or tap counts
// as one press.
pub helper plate_spender(on.spend) {
  var latest: Spent? = none

  pub fn press(event: PointerEvent) {
    had = game.season.plates_left

    // If another button has spent a plate since, this can't be the rest of a double click.
    if @latest is some(spent) and spent.plates_left == had and is_double(event, spent) { return }
    on.spend()
    if game.season.plates_left < had {
      @latest = Spent { time_stamp: event.time_stamp, plates_left: game.season.plates_left }
    }
  }
}

fn is_double(event: PointerEvent, first: Spent) -> Bool {
  gap_ms = event.time_stamp - first.time_stamp
  match event.click_count {
    0 => false               // It's a key.
    1 => gap_ms <= 500.0     // A touch screen may not count its taps.
    else => gap_ms <= 900.0  // The player may have set a slow double click.
  }
}
