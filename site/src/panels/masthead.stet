import icons { Icon }
import ../game
import ../rules/season { last_day }
import ../words
import ./gauge { Gauge }
import ./guide { open_guide }

pub view Masthead() {
  <header>
    <h1>"The Reef Wash"</h1>
    <p class="day"><Moon day={game.station.day}/>"Day {game.station.day} of {last_day}"</p>
    <div class="standing">
      <Gauge label="Reputation" amount={game.reputation} color="var(--sun)" id="reputation"/>
      <p class="rank">{words.rank(game.reputation)}</p>
    </div>
    <div class="tools">
      <button
        class="ghost icon"
        aria-label="How to play"
        data-tip="How to play"
        on.click={open_guide()}
      >
        <Icon name={icons.circle_question_mark}/>
      </button>
      <button
        class="ghost icon"
        aria-label="New season"
        data-tip="New season"
        on.click={game.start_over()}
      >
        <Icon name={icons.rotate_ccw}/>
      </button>
    </div>
  </header>
}

// The moon is full on the last day.
view Moon(day: Int) {
  live bulge = 20 * day / last_day - 10

  <svg viewBox="-11 -11 22 22" aria-hidden="true">
    <circle r="10" fill="var(--muted)"/>
    <path
      d="M0-10A10 10 0 0 1 0 10A{@bulge.abs()} 10 0 0 {if @bulge > 0 { 1 } else { 0 }} 0-10"
      fill="#fdf3cf"
    />
  </svg>
}
