// The guards against stray presses, with all their times. One kind ignores a button for a moment,
// and the other ignores the second half of a double click.
import ./game

// A lesson's button does each step in turn, so a double click would take two.
pub const after_a_lesson_step = 400ms

// A pull that comes just too late would skip the verdict.
pub const after_a_verdict = 700ms

// The evening's button appears where Pause was, so a press this soon was meant for Pause.
pub const after_dusk_falls = 1s

// A touch screen may not count its taps, so any two this close are a double tap.
const longest_double_tap = 500ms

// The player may have set a slow double click, which the browser counts as one.
const longest_double_click = 900ms

// For a button whose job has just changed, so that a press may have been meant for the old one.
pub helper moment_guard() {
  pub live is_ignoring = ignore_for.running

  pub action ignore_for(time: Duration) {
    restart if running

    await sleep(time)
  }
}

data Spent { time_stamp: F64, plates_left: Int }

// For a button that spends a plate at once. That can't be undone, so a double click or tap counts
// as one press.
pub helper double_click_guard(on.spend) {
  var latest: Spent? = none

  pub fn press(event: PointerEvent) {
    had = game.season.plates_left

    // If another button has spent a plate since, this can't be the rest of a double click.
    if @latest is some(spent) and spent.plates_left == had and is_double(event, spent) { return }
    on.spend()
    if game.season.plates_left < had {
      @latest = Spent { time_stamp: event.time_stamp, plates_left: game.season.plates_left }
    }
  }
}

fn is_double(event: PointerEvent, first: Spent) -> Bool {
  longest = match event.click_count {
    0 => return false  // It's a key.
    1 => longest_double_tap
    else => longest_double_click
  }

  event.time_stamp - first.time_stamp <= F64(longest.ms())
}
