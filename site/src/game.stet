// The season that the page shows, and the moves that its controls make.
import widgets/dialog
import ./day_clock
import ./lesson/lesson
import ./presses { after_dusk_falls, moment_guard }
import ./rules/cast { Fish, Wrasse }
import ./rules/cleaner { Meal, Outcome, Skill }
import ./rules/opinion
import ./rules/season { plates_a_day }
import ./save/save { make_move }

pub live season = save.season
pub live station = @season.station
pub live health = @season.health()
pub live reputation = opinion.reputation(@station.visits)
pub live line = @station.crowd.line()

live evening_button = moment_guard()

pub fn teach(who: Wrasse, skill: Skill, outcome: Outcome) {
  make_move(it => it.teach(who, skill, outcome))
}

pub fn choose_meal(who: Wrasse, meal: Meal) { make_move(it => it.choose_meal(who, meal)) }

pub action open_station() {
  skip if running

  is_sure = @season.plates_left < plates_a_day
    or await dialog.confirm(
      "Open with {plates_a_day} plates unused?",
      detail: "They'll become snacks, which don't keep until tomorrow.",
      accept: "Open anyway",
      decline: "Keep teaching",
    )
  if not is_sure { return }
  make_move(it => it.open())
  day_clock.play()
}

pub fn play_beat() {
  make_move(it => it.tick())
  if @season.phase == :evening { @evening_button.ignore_for(after_dusk_falls) }
}

pub fn wave_forward(fish: Fish) { make_move(it => it.wave_forward(fish)) }

pub fn send(fish: Fish, who: Wrasse) { make_move(it => it.send(fish, who)) }

pub fn send_to_either(fish: Fish) { make_move(it => it.send_to_either(fish)) }

pub fn set_break(who: Wrasse, is_on_break: Bool) { make_move(it => it.set_break(who, is_on_break)) }

pub fn give_snack(who: Wrasse) { make_move(it => it.give_snack(who)) }

pub fn set_second_turns(is_on: Bool) { make_move(it => it.set_second_turns(is_on)) }

pub fn skip_to_dusk() { make_move(it => it.skip_to_dusk()) }

pub fn go_to_sleep() {
  if not @evening_button.is_ignoring { make_move(it => it.sleep()) }
}

pub action start_over() {
  skip if running

  day_clock.pause()
  is_sure = await dialog.confirm(
    "Start a new season?",
    detail: "This season's lessons, regulars and logbook will be gone.",
    accept: "Start over",
    is_destructive: true,
  )
  if is_sure { save.replace_season() }
}

// Another tab has made a move, so whatever was begun here is about a season that has changed.
pub fn give_way() {
  day_clock.pause()
  open_station.stop()
  start_over.stop()
  lesson.leave()
}
