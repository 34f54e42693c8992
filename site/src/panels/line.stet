// The fish in line, each with what the player needs to know to wave it forward or send it.
import ../game
import ../rules/cast { Fish, Wrasse }
import ../rules/opinion { opinion, trusts }
import ../words

pub view Line() {
  <div class="line" role="group" aria-label="The line" tabindex="-1">
    <div class="lead">
      <p class="muted">
        if game.line.is_empty() {
          "Nobody's in line, so nobody's watching."
        } else {
          "Wave a fish to the front, or send it to a cleaner:"
        }
      </p>
      <SecondTurns/>
    </div>
    for fish in game.line { <Waiter fish={fish}/> }
  </div>
}

view SecondTurns() {
  <label>
    <input
      type="checkbox"
      role="switch"
      checked={game.station.gives_second_turns}
      on.change={game.set_second_turns(checked)}
    />
    "Second turns"
  </label>
}

view Waiter(fish: Fish) {
  live distrusted = Wrasse.all.filter(who => not trusts(game.station.visits, fish, who))

  <div class="waiter" id="waiter-{fish.name}" role="group" aria-label={fish.title}>
    <Wave fish={fish}/>
    <p class="facts">
      <span>{Int(game.station.parasites.on(fish)).with_noun("parasite", "parasites")}</span>
      for who in Wrasse.all {
        score = opinion(game.station.visits, fish, who)
        <span>
          "{who.title} " <b class.good={score > 0} class.bad={score < 0}>{words.signed(score)}</b>
        </span>
      }
    </p>
    <Send fish={fish}/>
    if not @distrusted.is_empty() {
      <p class="why" id="why-{fish.name}">
        "Doesn't trust {@distrusted.map(who => who.title).join(" or ")}."
      </p>
    }
  </div>
}

view Wave(fish: Fish) {
  <button
    class="small wave"
    aria-label="Wave {fish.title} to the front"
    on.click={game.wave_forward(fish)}
  >
    {fish.title}
    if game.station.orders.sent_to(fish) is some(who) {
      <small class="sent">" for {who.title}"</small>
    }
    if game.station.is_back_in_line(fish) { <small class="again">" second turn"</small> }
    if game.station.crowd.place(fish).beats_left(fish, game.station.beat) is some(left) {
      <small>" leaves in {left}"</small>
    }
    if words.grudge(game.station.visits, fish) is some(grudge) {
      <small class="grudge">" {grudge}"</small>
    }
  </button>
}

// A button that can't be used is only marked so, since a disabled one would lose the focus.
view Send(fish: Fish) {
  live chosen = game.station.orders.sent_to(fish)

  <div class="send">
    <span class="muted">"Send"</span>
    <div class="segmented">
      for who in Wrasse.all {
        is_refused = not game.station.can_send(fish, who)
        <button
          class="small"
          aria-label="Send {fish.title} to {who.title}"
          aria-pressed={@chosen == who}
          aria-disabled={is_refused}
          aria-describedby={if is_refused { "why-{fish.name}" } else { none }}
          on.click={game.send(fish, who)}
        >
          {who.title}
        </button>
      }
      <button
        class="small either"
        aria-label="Send {fish.title} to either"
        aria-pressed={@chosen is none}
        on.click={game.send_to_either(fish)}
      >
        "Either"
      </button>
    </div>
  </div>
}
