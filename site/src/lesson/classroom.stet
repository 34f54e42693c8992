// The dialog in which a lesson is given.
import widgets/dialog { AlertDialog }
import ../game
import ../rules/cleaner { Outcome, Skill }
import ../words { signed }
import ./lesson { Lesson }
import ./tank { Tank }

pub view Classroom() {
  current = lesson.current else return

  <AlertDialog
    class="classroom"
    aria-label="A lesson"
    on.close={lesson.leave()}
    on.keydown={take_step_on_key(event, current)}
  >
    <h2>"Teaching {current.who.title} {current.skill.name}"</h2>
    <Tank lesson={current}/>
    <p role="status" class.urgent={current.plate.stage == :cheating}>{commentary(current)}</p>
    <Controls current={current}/>
  </AlertDialog>
}

// A click on anything but a button gives the focus to the dialog itself, which then stands in for
// the main button. A button that has the focus keeps its own keys.
fn take_step_on_key(event: KeyEvent, current: Lesson) {
  if not event.target_is_self or event.key is not " " | "Enter" { return }
  event.prevent_default()
  if not event.repeat { lesson.take_step(current) }
}

// One button does each step in turn, so that it keeps the focus and Space is all that's needed.
view Controls(current: Lesson) {
  live stage = current.plate.stage
  live is_over = @stage is :over(_)

  <footer>
    <span class="muted">"{game.season.plates_left.with_noun("plate", "plates")} left"</span>
    if game.season.can_teach() {
      <button class="ghost" on.click={lesson.leave()}>
        if @is_over { "Done" } else { "Cancel" }
      </button>
    }
    <button class="primary" autofocus on.click={lesson.take_step(current)}>
      match @stage {
        :ready => "Lower the plate"
        :eating | :cheating => "Pull the plate!"
        :over(_) => if game.season.can_teach() { "Another plate" } else { "Done" }
      }
    </button>
  </footer>
}

fn commentary(current: Lesson) -> Text {
  name = current.who.title
  match current.plate.stage {
    :ready => "Let {name} eat the green flakes, but pull the plate the moment the prawn is touched. {purpose(current.skill)}"
    :eating => "{name} is eating flakes. Wait for it…"
    :cheating => "{name} is at the prawn. Pull!"
    :over(outcome) => {
      gain = game.station.cleaner(current.who).skill(current.skill) - current.skill_before
      "{verdict(outcome)} {current.skill.title} {signed(gain)}."
    }
  }
}

pub table purpose(skill: Skill) -> Str {
  :patience => "Patience holds a cleaner back at every bite."
  :poise    => "Poise makes every watching fish count for more."
}

table verdict(outcome: Outcome) -> Str {
  :caught               => "Caught in the act! Cheating makes dinner swim away."
  :resisted or :coached => "Every flake eaten, and the prawn untouched."
  :too_soon             => "Too soon! That was only a flake, so there's nothing to learn."
  :got_away             => "Too slow! The prawn was delicious."
}
