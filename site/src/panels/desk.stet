// The panel under the picture, which says what's going on and what to do next.
import icons { Icon }
import ../game
import ../rules/cast { Fish }
import ../words
import ./evening { Evening, Finale }
import ./morning { Morning }

pub view Desk() {
  <section class="desk panel" tabindex="-1">
    match game.season.phase {
      :morning => <Morning/>
      :open => <Business/>
      :evening => <Evening/>
      :over => <Finale/>
    }
  </section>
}

view Business() {
  <header>
    <h2>
      if game.is_playing { "Open for business" } else { "Paused" }
    </h2>
    // Pause is last, so that it's what a double click on "Open for business" lands on.
    <div class="row">
      <button class="small" on.click={game.skip_to_dusk()}>"Skip to dusk"</button>
      <button class="small" aria-pressed={game.is_fast} on.click={game.toggle_speed()}>
        <Icon name={icons.fast_forward}/>"Fast"
      </button>
      <button class="small" class.primary={not game.is_playing} on.click={game.toggle_pause()}>
        <Icon name={if game.is_playing { icons.pause } else { icons.play }}/>
        if game.is_playing { "Pause" } else { "Resume" }
      </button>
    </div>
  </header>
  <div class="line" role="group" aria-label="The line" tabindex="-1">
    <span class="muted">
      if game.line.is_empty() {
        "Nobody's in line, so nobody's watching."
      } else {
        "Wave to the front:"
      }
    </span>
    for fish in game.line { <Waiter fish={fish}/> }
  </div>
  <ul class="news" aria-label="Latest news" aria-live="polite">
    for i, headline in words.headlines(game.station) key headline.fish {
      if i < 2 {
        <li class={if headline.is_good { "good" } else { "bad" }}>
          {headline.text}
        </li>
      }
    }
  </ul>
}

view Waiter(fish: Fish) {
  <button
    class="small"
    aria-label="Wave {fish.title} to the front"
    on.click={game.wave_forward(fish)}
  >
    {fish.title}
    if game.station.crowd.place(fish).beats_left(fish, game.station.beat) is some(left) {
      <small>" leaves in {left}"</small>
    }
    if words.grudge(game.station.visits, fish) is some(grudge) {
      <small class="grudge">" {grudge}"</small>
    }
  </button>
}
