// The panel under the picture, which says what's going on and what to do next.
import icons { Icon }
import ../day_clock
import ../game
import ../words
import ./crew { Crew }
import ./evening { Evening, Finale }
import ./line { Line }
import ./morning { Morning }

pub view Desk() {
  <section class="desk panel" tabindex="-1">
    match game.season.phase {
      :morning => <Morning/>
      :open => <Business/>
      :evening => <Evening/>
      :over => <Finale/>
    }
  </section>
}

view Business() {
  <header>
    <h2>
      if day_clock.is_playing { "Open for business" } else { "Paused" }
    </h2>
    // Pause is last, so that it's what a double click on "Open for business" lands on.
    <div class="row">
      <button class="small" on.click={game.skip_to_dusk()}>"Skip to dusk"</button>
      <button class="small" aria-pressed={day_clock.is_fast} on.click={day_clock.toggle_speed()}>
        <Icon name={icons.fast_forward}/>"Fast"
      </button>
      <button
        class="small"
        class.primary={not day_clock.is_playing}
        on.click={day_clock.toggle_pause()}
      >
        <Icon name={if day_clock.is_playing { icons.pause } else { icons.play }}/>
        if day_clock.is_playing { "Pause" } else { "Resume" }
      </button>
    </div>
  </header>
  <Crew/>
  <Line/>
  <ul class="news" aria-label="Latest news" aria-live="polite">
    for i, headline in words.headlines(game.station) key (headline.fish, headline.beat) {
      if i < 2 {
        <li class={if headline.is_good { "good" } else { "bad" }}>
          {headline.text}
        </li>
      }
    }
  </ul>
}
