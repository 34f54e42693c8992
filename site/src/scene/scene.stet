// The picture of the station.
import ../art/animals { Customer, Youngster }
import ../art/scenery { Night, Seabed, Water }
import ../art/shapes { shape_of }
import ../day_clock
import ../game
import ../rules/cast { Fish, Wrasse }
import ../words
import ./reactions { Fuse, Gazes, Reaction }
import ./staging { Pose }

pub view Scene() {
  <svg
    class="scene {game.season.phase.name}"
    viewBox="0 0 1000 600"
    style.--swim="{day_clock.beat_length.ms()}ms"
    role="img"
    aria-label="The cleaning station"
  >
    <Water/>
    <Seabed reputation={game.reputation}/>
    <Night
      is_dark={game.season.phase is :evening | :over}
      is_spawning={game.season.phase == :over}
    />
    <Gazes/>
    for fish in Fish.all { <Visitor fish={fish}/> }
    for who in Wrasse.all { <Worker who={who}/> }
  </svg>
}

view Visitor(fish: Fish) {
  live pose = staging.customer_pose(game.season, fish)
  live mood = staging.customer_mood(game.station, fish)

  <Swimmer
    pose={@pose}
    rhythm={Int(fish)}
    data-fish={fish.name}
    data-mood={@mood.name}
    class.in-line={game.line.has(fish)}
    on.click={game.wave_forward(fish)}
  >
    <Customer
      fish={fish}
      parasites={game.station.parasites.on(fish)}
      health={game.health[Int(fish)]}
      mood={@mood}
    />
    view labels() {
      if @pose.size > 0.5 {
        <Caption fish={fish} y={F64(shape_of(fish).depth) * @pose.size}/>
      }
      if game.season.phase == :open { <Reaction fish={fish} top={-48.0 * @pose.size}/> }
    }
  </Swimmer>
}

// What's written under a fish, whose lowest fin ends at `y`.
view Caption(fish: Fish, y: F64) {
  <g class="caption">
    <text class="name" y={y + 16.0}>{fish.title}</text>
    <Fuse fish={fish} y={y + 23.0}/>
    // There's room for one reason why it lets others go ahead, and an order covers any grudge.
    if game.station.orders.sent_to(fish) is some(who) {
      <text class="sent" y={y + 46.0}>"for {who.title}"</text>
    } else if game.line.has(fish) and words.grudge(game.station.visits, fish) is some(grudge) {
      <text class="grudge" y={y + 46.0}>{grudge}</text>
    }
  </g>
}

view Worker(who: Wrasse) {
  live pose = staging.cleaner_pose(game.season, who)

  <Swimmer pose={@pose} rhythm={Int(who) * 3} data-cleaner={who.name}>
    <Youngster who={who} mood={staging.cleaner_mood(game.season, who)}/>
    view labels() {
      <text class="name cleaner" y={-20.0 * @pose.size - 5.0}>{who.title}</text>
      if staging.is_napping(game.season, who) {
        <text class="snore" x={46.0 * @pose.size} y={-12.0 * @pose.size}>"z Z z"</text>
      }
      if staging.is_resting(game.season, who) { <BreakSign/> }
    }
  </Swimmer>
}

view BreakSign() {
  <g class="break-sign">
    <path d="M-30 28-22 12M30 28 22 12"/>
    <rect x="-58" y="28" width="116" height="32" rx="7"/>
    <text y="51">"On a break"</text>
  </g>
}

// The labels travel with the animal, but don't shrink or turn around with it.
view Swimmer(pose: Pose, rhythm: Int, children: view(), labels: view(), ...g) {
  <g class="swimmer" role="presentation" style.transform="translate({pose.x}px, {pose.y}px)" ...>
    <g class="bobbing" style.animation-delay="{rhythm * -430}ms">
      <g
        class="turning"
        class.distant={pose.size < 0.5}
        style.transform="scale({if pose.faces_left { pose.size } else { -pose.size }}, {pose.size})"
      >
        children()
      </g>
      labels()
    </g>
  </g>
}
