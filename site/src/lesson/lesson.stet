// The lesson that's under way. It isn't saved, and a plate is only used up when its lesson ends.
import ../game
import ../presses { after_a_lesson_step, after_a_verdict, moment_guard }
import ../rules/cast { Wrasse }
import ../rules/cleaner { Skill }
import ../rules/plate { Plate }
import ../settings

const time_for_a_flake = 750ms
const time_to_react = 1100ms

pub data Lesson { who: Wrasse, skill: Skill, skill_before: Int, plate: Plate = Plate() }

pub var current: Lesson? = none

// For anyone who'd rather not test their reflexes, the hermit crab can give the lessons.
pub var is_coached = settings.recall(:coached)

live is_lowered = @current?.plate.stage is some(:eating | :cheating)
live button = moment_guard()

pub fn set_coached(is_wanted: Bool) {
  @is_coached = is_wanted
  settings.remember(:coached, is_wanted)
}

pub fn begin(who: Wrasse, skill: Skill) {
  if not game.season.can_teach() { return }
  if @is_coached {
    game.teach(who, skill, :coached)
  } else {
    @current = Lesson { who, skill, skill_before: game.station.cleaner(who).skill(skill) }
  }
}

pub fn leave() { @current = none }

// What the lesson's main button does, which depends on how far the lesson has got.
pub fn take_step(lesson: Lesson) {
  if @button.is_ignoring { return }
  @button.ignore_for(after_a_lesson_step)
  match lesson.plate.stage {
    :ready => lower_plate()
    :eating | :cheating => pull_plate()
    :over(_) => if game.season.can_teach() { begin(lesson.who, lesson.skill) } else { leave() }
  }
}

fn lower_plate() {
  if edit @current is some(lesson) { lesson.plate.lower() }
}

fn pull_plate() {
  if not @is_lowered { return }
  if edit @current is some(lesson) { lesson.plate.pull() }
  record_outcome()
}

task graze {
  run while @is_lowered

  loop {
    is_cheating = @current?.plate.stage is some(:cheating)
    await sleep(if is_cheating { time_to_react } else { time_for_a_flake })
    var lesson = @current else return
    roll = game.season.lesson_roll(lesson.plate.flakes_eaten)
    lesson.plate.advance(game.station.cleaner(lesson.who), lesson.skill, roll)
    @current = lesson
    record_outcome()
  }
}

// Nobody can pull a plate that they can't see, so the lesson starts over.
task lift_when_hidden {
  run while @is_lowered

  while Window.is_visible() { await Window.wait_for(["visibilitychange"]) }
  if edit @current is some(lesson) { lesson.plate = Plate() }
}

fn record_outcome() {
  lesson = @current else return
  :over(outcome) = lesson.plate.stage else return
  game.teach(lesson.who, lesson.skill, outcome)
  @button.ignore_for(after_a_verdict)
}
