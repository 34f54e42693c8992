// A cleaner's card: its training, its breakfast, and how tempted it is as a result.
import ../art/animals { Youngster }
import ../game
import ../lesson/classroom
import ../lesson/lesson
import ../presses { double_click_guard }
import ../rules/cast { Wrasse }
import ../rules/cleaner { Meal, Skill }
import ../rules/temptation { Level, Training }
import ../scene/staging
import ../words { signed }
import ./gauge { Gauge }

// Outside business hours, the odds are shown for a line of this length.
const typical_line = 2

pub view YoungsterCard(who: Wrasse) {
  live pupil = game.station.cleaner(who)
  live is_morning = game.season.phase == :morning
  live hunger = if @is_morning { @pupil.hunger_after_breakfast() } else { @pupil.hunger }
  live watchers = if game.season.phase == :open { game.line.size } else { typical_line }

  <section class="panel youngster" id={who.name} aria-label={who.title}>
    <header>
      <svg viewBox="-50 -28 112 56" aria-hidden="true">
        <Youngster who={who} mood={staging.cleaner_mood(game.season, who)}/>
      </svg>
      <div>
        <h2>
          {who.title} <small>
            "{game.station.parasites.eaten_by(who).with_noun("parasite", "parasites")} eaten"
          </small>
        </h2>
        <p>{who.nature}</p>
      </div>
    </header>
    for skill in Skill.all {
      <div class="skill">
        <Gauge label={skill.title} amount={@pupil.skill(skill)} color="var(--good)"/>
        if @is_morning { <Teach who={who} skill={skill}/> }
      </div>
    }
    <Gauge label="Hunger" amount={@hunger} color="#ffa45c"/>
    <Breakfast who={who} chosen={@pupil.meal} is_open={@is_morning}/>
    <Odds hunger={@hunger} training={@pupil.training} watchers={@watchers}/>
  </section>
}

view Teach(who: Wrasse, skill: Skill) {
  live teaching = double_click_guard(on.spend: lesson.begin(who, skill))

  <button
    class="small teach"
    aria-label="Teach {who.title} {skill.name}"
    data-tip={classroom.purpose(skill)}
    disabled={not game.season.can_teach()}
    on.click={@teaching.press(event)}
  >
    "Teach"
  </button>
}

view Breakfast(who: Wrasse, chosen: Meal, is_open: Bool) {
  <div class="breakfast">
    <span>"Breakfast"</span>
    <div class="segmented" role="group" aria-label="{who.title}'s breakfast">
      for meal in Meal.all {
        <button
          class="small"
          aria-label="{meal.title} for {who.title}"
          aria-pressed={meal == chosen}
          disabled={not is_open}
          on.click={game.choose_meal(who, meal)}
        >
          {meal.title}
        </button>
      }
    </div>
  </div>
}

view Odds(hunger: Level, training: Training, watchers: Size) {
  live odds = temptation.odds(hunger, training, watchers)

  <div class="odds">
    <p>
      <strong>"{@odds}%"</strong>
      if @odds == 1 {
        " chance of a nibble, as low as it goes"
      } else {
        " chance of a nibble with each bite"
      }
    </p>
    <dl>
      <Pull label="Craving" amount={temptation.craving}/>
      <Pull label="Hunger" amount={temptation.hunger_pull(hunger)}/>
      <Pull label="Patience" amount={-training.patience_pull()}/>
      <Pull label="{watchers} watching" amount={-training.audience_pull(watchers)}/>
    </dl>
  </div>
}

view Pull(label: Str, amount: Int) {
  <div>
    <dt>{label}</dt><dd class.bad={amount > 0} class.good={amount < 0}>{signed(amount)}</dd>
  </div>
}
