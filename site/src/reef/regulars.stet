// The cast of regulars, and the dossier that opens for each.
import widgets/dialog { Dialog }
import ../art/animals { Customer }
import ../day_clock
import ../game
import ../panels/gauge { Gauge }
import ../rules/cast { Fish, Wrasse }
import ../rules/opinion { breaking_point, opinion }
import ../scene/staging
import ../words { signed }
import ./standing { biography, memories, recollection, standing_of }

var inspected: Fish? = none

pub fn inspect(fish: Fish) {
  day_clock.pause()
  @inspected = fish
}

pub view Regulars() {
  <div class="regulars">
    for fish in Fish.all {
      if fish.first_day <= game.station.day { <Card fish={fish}/> } else { <Stranger fish={fish}/> }
    }
  </div>
}

view Card(fish: Fish) {
  live standing = standing_of(game.station.visits, fish)

  <article class="panel regular" id={fish.name}>
    <Portrait fish={fish}/>
    <div>
      <h3>
        <button class="plain" aria-label="About {fish.title}" on.click={inspect(fish)}>
          {fish.title}
        </button>
        <small>{fish.kind.title}</small>
      </h3>
      <p class="standing" style.color={@standing.color}>{@standing.title}</p>
    </div>
    <Vitals fish={fish}/>
  </article>
}

view Stranger(fish: Fish) {
  <article class="panel regular expected">
    <Portrait fish={fish}/>
    <p>"A {fish.kind.name} who arrives on day {fish.first_day}"</p>
  </article>
}

view Portrait(fish: Fish) {
  <svg viewBox="-100 -70 200 140" aria-hidden="true">
    <Customer
      fish={fish}
      parasites={game.station.parasites.on(fish)}
      health={game.health[Int(fish)]}
      mood={staging.customer_mood(game.station, fish)}
    />
  </svg>
}

view Vitals(fish: Fish) {
  <div class="vitals">
    <Gauge label="Health" amount={game.health[Int(fish)]} color="var(--calm)"/>
    for who in Wrasse.all { <OpinionBar fish={fish} who={who}/> }
  </div>
}

// The bar grows from the middle, and its notch is where the fish stops trusting this cleaner.
view OpinionBar(fish: Fish, who: Wrasse) {
  live score = opinion(game.station.visits, fish, who)

  <div class="opinion">
    <span>"On {who.title}"</span>
    <div class="track">
      <div
        class="fill"
        class.negative={@score < 0}
        style.left="{F64(100 + min(@score, 0)) / 2.0}%"
        style.width="{F64(@score.abs()) / 2.0}%"
      ></div>
      <div class="notch" style.left="{(100 + breaking_point(fish.kind)) / 2}%"></div>
    </div>
    <b>{signed(@score)}</b>
  </div>
}

pub view Dossier() {
  fish = @inspected else return

  <Dialog class="dossier" aria-label={fish.title} on.close={@inspected = none}>
    <div class="regular">
      <Portrait fish={fish}/>
      <div>
        <h2>"{fish.title} the {fish.species}"</h2>
        <p class="muted">{biography(fish)}</p>
      </div>
      <Vitals fish={fish}/>
    </div>
    <p class="facts">
      "A {fish.kind.name}, carrying {game.station.parasites.on(fish).with_noun("parasite", "parasites")}. "
      "Won't go to a cleaner at {signed(breaking_point(fish.kind))} or below."
    </p>
    <Memories fish={fish}/>
    <footer><button autofocus on.click={@inspected = none}>"Close"</button></footer>
  </Dialog>
}

view Memories(fish: Fish) {
  live remembered = memories(game.station.visits, fish)

  <h3>"Everything {fish.title} has to go on"</h3>
  if @remembered.is_empty() {
    <p class="muted">"Nothing yet. {fish.title} hasn't had a visit, or seen one."</p>
  } else {
    <ol class="memories" tabindex="0" aria-label="Memories">
      for i, memory in @remembered key i {
        <li>
          <small>"Day {memory.visit.day}"</small>
          <span>{recollection(memory.visit, fish)}</span>
          <b class.good={memory.impression > 0} class.bad={memory.impression < 0}>
            {signed(memory.impression)}
          </b>
        </li>
      }
    </ol>
  }
}
