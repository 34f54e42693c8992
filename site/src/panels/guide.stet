// How to play, and the keyboard's shortcuts.
import widgets/dialog { Dialog }
import widgets/shortcuts { Command }
import ../day_clock
import ../rules/cleaner { Mouthful }
import ../rules/crowd { traveler_patience }
import ../rules/season { last_day, plates_a_day }

type Shortcut = pause | hurry | help

const commands: List<Command<Shortcut>> = [
  Command { id: :pause, label: "Pause or resume the day", keys: "p" },
  Command { id: :hurry, label: "Change the day's speed", keys: "f" },
  Command { id: :help, label: "Show this guide", keys: "?" },
]

var is_open = false
var listener = shortcuts.Listener()

pub fn open_guide() {
  day_clock.pause()
  @is_open = true
}

pub fn run_shortcut(event: KeyEvent) {
  shortcut = @listener.press(event, commands) else return
  match shortcut {
    :pause => day_clock.toggle_pause()
    :hurry => day_clock.toggle_speed()
    :help => open_guide()
  }
}

pub view Guide() {
  if not @is_open { return }
  <Dialog class="guide" aria-label="How to play" on.close={@is_open = false}>
    <h2 tabindex="-1" autofocus>"How to play"</h2>
    <p>
      "Cleaner wrasses eat parasites off bigger fish, but they prefer the customer's slime. "
      "You have {last_day} days, until the full moon, to make Pip and Nori worth trusting."
    </p>
    <h3>"Teach"</h3>
    <p>
      "You get {plates_a_day} plates each morning, before breakfast. Pull one away just as your pupil goes for the prawn. "
      "Patience helps at every bite, and poise helps when there's an audience. Both fade a little overnight."
    </p>
    <h3>"Feed"</h3>
    <p>
      "A hungry cleaner cheats more. A full one leaves jobs unfinished, and naps while the line grows."
    </p>
    <h3>"Open up"</h3>
    <p>
      "Locals wait until closing time, but travelers leave after {traveler_patience} bites' time, so wave them to the front. "
      "Everyone in line is watching, which keeps the cleaners honest and makes a nibble costly."
    </p>
    <h3>"Give orders"</h3>
    <p>
      <b>"Send"</b>
      " a fish in line to a cleaner that it trusts. It goes to the front, and waits for that one alone, until you choose Either."
    </p>
    <p>
      "A " <b>"break"</b>
      " lets a cleaner finish with its customer, and then call nobody until you call it back. It goes on getting hungry."
    </p>
    <p>
      "Each unused plate is a " <b>"snack"</b>
      " for that day, and takes {Mouthful.snack.fills} off a cleaner's hunger at once. Orders take no time, and you can give them while paused."
    </p>
    <p>
      "With " <b>"Second turns"</b>
      " on, a local whose visit ended unfinished joins the back of the line, once a day and only before closing time. The switch stays as you set it."
    </p>
    <h3>"Earn a name"</h3>
    <p>
      "Fish don't gossip. Each one judges Pip and Nori separately, by the visits that it had or saw end. "
      "One that trusts neither goes to the shrimp, but looks in every other day. "
      "Your reputation is the average opinion on the reef, where a critic or a stranger counts as 0."
    </p>
    <shortcuts.Sheet commands={commands}/>
    <footer><button class="primary" on.click={@is_open = false}>"Got it"</button></footer>
  </Dialog>
}
