import ../game
import ../lesson/lesson
import ../rules/cast { Fish }
import ../rules/opinion { nobody_trusts }
import ../rules/season { plates_a_day }
import ../rules/station { Station }
import ../words { no_winning_back, names }

pub view Morning() {
  <header>
    <h2>"Lessons and breakfast"</h2>
    <button class="primary" on.click={game.open_station()}>"Open for business"</button>
  </header>
  <p class="forecast">
    if game.station.day == 1 {
      "Pip and Nori are meant to eat parasites, but they'd rather nibble the customers' slime. " "Teach them with your feeding plates, choose their breakfasts, and open up."
    } else {
      {forecast(game.station)}
    }
  </p>
  <div class="plates">
    <p>
      for i in 0..plates_a_day {
        <span class="plate" class.used={i >= game.season.plates_left}></span>
      }
      "{game.season.plates_left.with_noun("plate", "plates")} left today"
    </p>
    <label>
      <input
        type="checkbox"
        role="switch"
        checked={lesson.is_coached}
        on.change={lesson.set_coached(checked)}
      />
      "Let the hermit crab teach (instant, but a little weaker)"
    </label>
  </div>
}

fn forecast(station: Station) -> Text {
  if nobody_trusts(station.visits) { return no_winning_back }
  coming = Fish.all.filter(fish => station.crowd.place(fish) is :due(_))
  newcomers = coming.filter(fish => fish.first_day == station.day)
  absent = Fish.all.filter(fish => station.crowd.place(fish) == :elsewhere)
  load = coming.sum(fish => Int(station.parasites.on(fish)))
  var text =
    "Expect {coming.size.with_noun("customer", "customers")} today, with {load} parasites in all."
  if not newcomers.is_empty() { text += " New on the reef: {names(newcomers)}." }
  if not absent.is_empty() { text += " Gone to the shrimp: {names(absent)}." }
  text
}
