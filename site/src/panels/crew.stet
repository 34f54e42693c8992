// The orders for the cleaners themselves. They're above the line, so that they stay where they are
// as it grows.
import ../game
import ../presses { double_click_guard }
import ../rules/cast { Wrasse }

pub view Crew() {
  <div class="crew">
    for who in Wrasse.all { <Member who={who}/> }
    <p id="snacks">
      if game.season.plates_left == 0 {
        "No snacks left"
      } else {
        "{game.season.plates_left.with_noun("snack", "snacks")} left"
      }
    </p>
  </div>
}

view Member(who: Wrasse) {
  live is_on_break = game.station.orders.is_on_break(who)
  live has_snacks = game.season.plates_left > 0
  live refuses = @has_snacks and not game.station.cleaner(who).has_appetite()
  live snack = double_click_guard(on.spend: game.give_snack(who))

  <div class="member" role="group" aria-label="Orders for {who.title}">
    <b>{who.title}</b>
    <button
      class="small break"
      class.resting={@is_on_break}
      aria-label={if @is_on_break { "Call {who.title} back" } else { "Put {who.title} on a break" }}
      on.click={game.set_break(who, not @is_on_break)}
    >
      if @is_on_break { "Call back" } else { "Break" }
    </button>
    <button
      class="small"
      aria-label="Give {who.title} a snack"
      aria-disabled={@refuses or not @has_snacks}
      aria-describedby={if @refuses { "why-{who.name}" } else { "snacks" }}
      on.click={@snack.press(event)}
    >
      "Snack"
    </button>
    if @refuses {
      <span class="why" id="why-{who.name}">"Too full to eat"</span>
    }
  </div>
}
