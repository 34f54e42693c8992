// The season that's being played, which is saved in the browser after every move.
import storage
import widgets/dialog
import widgets/toasts
import ./lesson/lesson
import ./presses { after_dusk_falls, moment_guard }
import ./rules/cast { Fish, Wrasse }
import ./rules/cleaner { Meal, Outcome, Skill }
import ./rules/opinion
import ./rules/season { Season, plates_a_day }
import ./settings

var first_season = new_season()

// A day stays paused after a reload, and when another tab takes over.
pub var is_playing = false

pub var is_fast = settings.recall(:fast)

live saved = storage.slot("reef-wash", @first_season, on.outside_change: give_way())

pub live season = @saved.value
pub live station = @season.station
pub live health = @season.health()
pub live reputation = opinion.reputation(@station.visits)
pub live line = @station.crowd.line()
pub live beat_length = if @is_fast { 400ms } else { 1s }
live evening_button = moment_guard()

fn new_season() -> Season { Season(u32.wrap(Random.below(1 << 32))) }

type NoChange {}

// A press that changes nothing isn't a move, so it mustn't be saved. The slot would save it if it
// had no season yet, but it saves nothing when the change fails.
fn make_move(move: pure fn(edit Season)) {
  @saved.change(it => {
    before = it
    move(edit it)
    if it == before { fail NoChange {} }
  }) catch NoChange(_) {}
}

// Another tab has made a move, so whatever was begun here is about a season that has changed.
fn give_way() {
  pause()
  open_station.stop()
  start_over.stop()
  lesson.leave()
}

// A browser may freeze a hidden tab, which then misses the other tabs' moves.
task catch_up {
  loop {
    await Window.wait_for(["visibilitychange"])
    @saved.read_again()
  }
}

// The slot has found a season once a move is made, even one that can't be saved. It also keeps its
// season if the save is damaged while the page is open, and then this isn't a new one.
task report_unreadable_save {
  run while @saved.is_unreadable and @saved.found is none

  // A screen reader only announces what's added to a list that's already there.
  await next_draw()
  _ = await toasts.show_with_button(
    "Your saved season couldn't be read, so this is a new one.",
    "OK",
    kind: :warning,
    duration: 0s,
  )
}

// Plays the day while the person is there to see it, since a hidden tab gets no frames.
task run_day {
  run while @is_playing and @season.phase == :open
  restart on @is_fast

  loop {
    await sleep(@beat_length)
    _ = await Window.next_frame()
    make_move(it => it.tick())
    if @season.phase == :evening { @evening_button.ignore_for(after_dusk_falls) }
  }
}

pub fn teach(who: Wrasse, skill: Skill, outcome: Outcome) {
  make_move(it => it.teach(who, skill, outcome))
}

pub fn choose_meal(who: Wrasse, meal: Meal) { make_move(it => it.choose_meal(who, meal)) }

pub action open_station() {
  skip if running

  is_sure = @season.plates_left < plates_a_day
    or await dialog.confirm(
      "Open with {plates_a_day} plates unused?",
      detail: "They'll become snacks, which don't keep until tomorrow.",
      accept: "Open anyway",
      decline: "Keep teaching",
    )
  if not is_sure { return }
  make_move(it => it.open())
  @is_playing = true
}

pub fn pause() { @is_playing = false }

pub fn toggle_pause() { @is_playing = not @is_playing }

pub fn toggle_speed() {
  @is_fast = not @is_fast
  settings.remember(:fast, @is_fast)
}

pub fn wave_forward(fish: Fish) { make_move(it => it.wave_forward(fish)) }

pub fn send(fish: Fish, who: Wrasse) { make_move(it => it.send(fish, who)) }

pub fn send_to_either(fish: Fish) { make_move(it => it.send_to_either(fish)) }

pub fn set_break(who: Wrasse, is_on_break: Bool) { make_move(it => it.set_break(who, is_on_break)) }

pub fn give_snack(who: Wrasse) { make_move(it => it.give_snack(who)) }

pub fn set_second_turns(is_on: Bool) { make_move(it => it.set_second_turns(is_on)) }

pub fn skip_to_dusk() { make_move(it => it.skip_to_dusk()) }

pub fn go_to_sleep() {
  if not @evening_button.is_ignoring { make_move(it => it.sleep()) }
}

pub action start_over() {
  skip if running

  pause()
  is_sure = await dialog.confirm(
    "Start a new season?",
    detail: "This season's lessons, regulars and logbook will be gone.",
    accept: "Start over",
    is_destructive: true,
  )
  if is_sure { replace_season() }
}

fn replace_season() { @saved.set(new_season()) }
