import test_tabs { BrowserTab, becomes_true, css, wait }
import ../helpers/page { crab_switch, open_with, saved_season }
import ../helpers/saves { Save }
import ../rules/cleaner { Cleaner }
import ../rules/plate { Stage }
import ../rules/season { Season }
import ../rules/temptation { Training }

with test_tabs

fn commentary(tab: BrowserTab) -> Text { tab.texts(css("dialog [role=status]")).join("") }

// Starts a lesson for Pip, and waits until Pip cheats.
fn tempt_pip(tab: BrowserTab) {
  tab.click("Teach Pip patience")
  tab.click("Lower the plate")
  expect becomes_true(7s, () => commentary(tab) == "Pip is at the prawn. Pull!")
}

test "pulling the plate on a cheat teaches that youngster, once" {
  tab = open_with(Season(7))
  tempt_pip(tab)
  wait(600ms)
  tab.press("space")
  expect commentary(tab) == "Caught in the act! Cheating makes dinner swim away. Patience +20."
  wait(5s)
  tab.click("Done")
  expect tab.texts(css(".skill b")) == ["20", "0", "0", "0"]
  expect tab.is_visible("2 plates left today")
}

test "a slow pull sets the youngster back, and doesn't skip the verdict" {
  var season = Season(7)
  season.teach(:pip, :patience, :coached)
  tab = open_with(season)
  tempt_pip(tab)
  wait(1200ms)
  tab.press("space")
  expect commentary(tab) == "Too slow! The prawn was delicious. Patience −5."
  expect saved_season(tab).plates_left == 1
}

test "an early pull wastes the plate, and the last plate ends the lessons" {
  tab = open_with(Season(7))
  tab.click("Teach Nori poise")
  expect tab.count(css(".model")) == 2 and tab.count(css(".flake")) == 8
  for next in ["Another plate", "Another plate", "Done"] {
    tab.click("Lower the plate")
    wait(500ms)
    tab.click("Pull the plate!")
    expect commentary(tab).starts_with("Too soon!")
    wait(1s)
    tab.click(next)
    wait(500ms)
  }

  expect tab.count(css("dialog")) == 0 and tab.is_disabled("Teach Pip patience")
  expect tab.texts(css(".skill b")) == ["0", "0", "0", "0"]
}

test "a double click lowers the plate without pulling it" {
  tab = open_with(Season(7))
  tab.click("Teach Pip patience")
  tab.double_click("Lower the plate")
  wait(800ms)
  expect commentary(tab) == "Pip is eating flakes. Wait for it…" and tab.count(css(".flake")) == 7
}

test "a double click on Another plate doesn't lower it" {
  tab = open_with(Season(7))
  tempt_pip(tab)
  wait(5s)
  tab.double_click("Another plate")
  wait(10s)
  expect saved_season(tab).plates_left == 2
}

// A lesson in which Pip has just got to this stage, and the button is ready for a press.
fn lesson_at(stage: Stage) -> BrowserTab {
  tab = open_with(Season(7))
  if stage is :ready | :eating { tab.click("Teach Pip patience") } else { tempt_pip(tab) }
  if stage is :eating | :over(_) {
    tab.press("space")
    wait(720ms)
  }

  tab
}

test "at every stage of a lesson, a second quick press does nothing" {
  tab = lesson_at(each(Stage.ready, Stage.eating, Stage.cheating, Stage.over(:caught)))
  tab.press("space")
  after_one = tab.screen()
  wait(each(0ms, 300ms))
  tab.press("space")
  expect tab.screen() == after_one
}

// Clicks the part of the dialog that has this selector, or else outside it.
fn stray_click(tab: BrowserTab, selector: Str?) {
  if selector is some(part) { return tab.click(css("dialog {part}")) }
  tab.point_at(css("dialog"), -20.0, -20.0)
  tab.pointer_down()
  tab.pointer_up()
}

test "after a click on the picture, the title or outside, Space and Enter still pull the plate" {
  set_time_limit(2m)
  tab = open_with(Season(7))
  tab.click("Teach Pip patience")
  tab.press("space")
  stray_click(tab, each<Str?>("svg", "h2", none))
  expect becomes_true(7s, () => commentary(tab) == "Pip is at the prawn. Pull!")
  tab.press(each("space", "enter"))
  expect commentary(tab) == "Caught in the act! Cheating makes dinner swim away. Patience +20."
  expect tab.is_visible("2 plates left")
}

test "at every stage, a stray click does nothing, and a key then does what it would have done" {
  set_time_limit(3m)
  (stage, key) = each(
    (Stage.ready, "enter"),
    (Stage.eating, "space"),
    (Stage.cheating, "enter"),
    (Stage.over(:caught), "space"),
  )
  undisturbed = lesson_at(stage)
  undisturbed.press(key)
  expected = undisturbed.screen()
  undisturbed.close()

  for part in [some("svg"), "h2", "p", "footer span", none] {
    tab = lesson_at(stage)
    before = tab.screen()
    stray_click(tab, part)
    expect tab.screen() == before
    tab.press(key)
    expect tab.screen() == expected and expected != before
    tab.close()
  }
}

test "a key that's held down after a stray click takes one step" {
  tab = lesson_at(:ready)
  stray_click(tab, "svg")
  key = each("space", "enter")
  tab.key_down(key)
  wait(600ms)
  tab.key_repeat(key)
  tab.key_up(key)
  expect commentary(tab) == "Pip is eating flakes. Wait for it…"
}

test "the keys press Cancel or Done if the player has tabbed to it, and take no step" {
  stage = each(Stage.cheating, Stage.over(:caught))
  tab = lesson_at(stage)
  saved = saved_season(tab)
  stray_click(tab, "svg")
  tab.press("tab")
  expect tab.is_focused(if stage == :cheating { "Cancel" } else { "Done" })
  tab.press(each("space", "enter"))
  expect tab.count(css("dialog")) == 0 and saved_season(tab) == saved
}

test "the keys still work when the last plate takes Cancel from under the focus" {
  var season = Season(7)
  for _ in 0..2 { season.teach(:nori, :poise, :coached) }
  tab = open_with(season)
  for step in ["Teach Pip patience", "Lower the plate"] { tab.click(step) }
  tab.focus("Cancel")
  wait(10s)
  expect tab.texts(css("dialog footer button")) == ["Done"]
  tab.press(each("space", "enter"))
  expect tab.count(css("dialog")) == 0
}

test "a lesson that's abandoned or hidden costs nothing" {
  tab = open_with(Season(7))
  tempt_pip(tab)
  tab.hide()
  wait(20s)
  tab.show()
  tab.click("Lower the plate")
  tab.press("escape")
  wait(20s)
  expect saved_season(tab) == Season(7)
}

test "Cancel costs no plate and no patience, even while the pupil is at the prawn" {
  tab = lesson_at(:cheating)
  tab.click("Cancel")
  wait(5s)
  expect tab.is_visible("3 plates left today") and tab.texts(css(".skill b"))[0] == "0"
}

test "a pupil doesn't get away with the prawn while the player glances at another tab" {
  tab = lesson_at(:cheating)
  tab.hide()
  wait(1s)
  tab.show()
  wait(150ms)
  expect saved_season(tab).plates_left == 3
}

test "however briefly it's hidden, a lesson starts over unless it has ended" {
  stage = each(Stage.ready, Stage.eating, Stage.cheating, Stage.over(:caught))
  tab = lesson_at(stage)
  saved = saved_season(tab)
  tab.hide()
  wait(each(10ms, 500ms, 1s, 20s))
  tab.show()
  wait(10s)
  expect saved_season(tab) == saved
  expect tab.is_visible(if stage is :over(_) { "Another plate" } else { "Lower the plate" })
}

test "the hermit crab teaches at once, and only three unused plates get a warning" {
  tab = open_with(Season(7))
  tab.click("Open for business")
  expect tab.is_visible("Open with 3 plates unused?")
  expect tab.is_visible("They'll become snacks, which don't keep until tomorrow.")
  tab.click("Keep teaching")
  tab.click(crab_switch)
  tab.click("Teach Nori patience")
  tab.click("Teach Pip poise")
  expect tab.texts(css(".skill b")) == ["0", "15", "12", "0"]
  wait(1s)
  if each(false, true) { tab.click("Teach Pip poise") }
  tab.click("Open for business")
  expect tab.is_visible("Pause")
}

// Pip is ravenous and Nori isn't. Both have poise, so the model fish make a difference.
fn unlike_pupils(seed: u32) -> Season {
  pupils = [
    Cleaner { hunger: 100, training: Training { poise: 100 } },
    Cleaner { hunger: 40, training: Training { patience: 20, poise: 85 } },
  ]
  Save(Season(seed)).edited("station.cleaners", pupils).season()
}

test "a pupil goes for the prawn at the first roll that's below its own odds" {
  set_time_limit(2m)
  (seed, who, skill) = (u32(each(0..12)), each(Wrasse.all), each(Skill.all))
  odds = [[31, 23], [12, 5]][Int(who)][Int(skill)]
  season = unlike_pupils(seed)
  var flakes = 0
  while flakes < 8 and season.lesson_roll(flakes) >= odds { flakes += 1 }

  tab = open_with(season)
  tab.click("Teach {who.title} {skill.name}")
  tab.click("Lower the plate")
  wait(10s)
  expect tab.count(css(".flake")) == 8 - flakes
  expect commentary(tab).starts_with(if flakes == 8 { "Every flake eaten" } else { "Too slow!" })
}
