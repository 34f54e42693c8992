// The reports at dusk and at the end of the season.
import ../advice
import ../game
import ../rules/cast { Fish, cast_size }
import ../rules/logbook { Entry }
import ../rules/opinion { is_friend }
import ../rules/season { last_day }
import ../words { rank, signed }

pub view Evening() {
  entries = game.season.logbook
  today = entries.last() else return
  yesterday = entries.get(entries.size - 2)?.reputation else 0

  <header>
    <h2>"Dusk on day {today.day}"</h2>
    <button class="primary" on.click={game.go_to_sleep()}>
      if today.day == last_day { "Watch the full moon rise" } else { "Sleep until morning" }
    </button>
  </header>
  <Tally entries={[today]} reputation={signed(i128(today.reputation) - yesterday)}/>
  <p class="tip"><b>"The hermit crab says: "</b>{advice.tip(game.station)}</p>
}

pub view Finale() {
  live friends = Fish.all.count(fish => is_friend(game.station.visits, fish))

  <header>
    <h2>"The season ends: {rank(game.reputation)}"</h2>
    <button class="primary" on.click={game.start_over()}>"Start a new season"</button>
  </header>
  <Tally entries={game.season.logbook} reputation="{game.reputation}"/>
  <p class="tip">
    "The coral spawns under the full moon, and "
    if @friends == 0 {
      "nobody has come to watch it with Pip and Nori. Perhaps next season."
    } else {
      "{@friends} of your {cast_size} regulars came to watch it with Pip and Nori."
    }
  </p>
}

// A save's logbook is taken as written, so its figures may add up to more than an Int holds.
view Tally(entries: [Entry], reputation: Str) {
  <dl class="tally">
    <div><dt>"Reputation"</dt><dd class="gold">{reputation}</dd></div>
    <div><dt>"Spotless"</dt><dd class="good">{entries.sum(it => i128(it.spotless))}</dd></div>
    <div><dt>"Unfinished"</dt><dd>{entries.sum(it => i128(it.unfinished))}</dd></div>
    <div><dt>"Nibbled"</dt><dd class="bad">{entries.sum(it => i128(it.nibbled))}</dd></div>
    <div><dt>"Went elsewhere"</dt><dd>{entries.sum(it => i128(it.went_elsewhere))}</dd></div>
    <div><dt>"Parasites eaten"</dt><dd>{entries.sum(it => it.eaten)}</dd></div>
  </dl>
}
