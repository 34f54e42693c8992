// What's drawn over the fish to show who is watching, and what they made of it.
import ../game
import ../rules/cast { Fish, Wrasse }
import ../rules/crowd { traveler_patience }
import ../rules/opinion { Ending }
import ../words
import ./staging { chair, customer_pose }

// A dotted line runs to each customer from each fish that's watching it, wherever that fish is.
pub view Gazes() {
  for who in Wrasse.all {
    customer = game.station.crowd.customer_of(who) else continue
    is_shocked = staging.fresh_ending(game.station, customer) == Ending.nibbled
    for fish in staging.onlookers(game.station, customer) {
      from = customer_pose(game.season, fish).eye()
      <path
        class="gaze"
        class.shocked={is_shocked}
        d="M{from.x} {from.y}L{chair(who).x + 40.0} {chair(who).y}"
      />
    }
  }
}

table exclamation(ending: Ending) -> Str {
  :spotless   => "Spotless!"
  :unfinished => "Is that it?"
  :nibbled    => "OUCH!"
}

// What a fish says and thinks as a visit ends. `top` is how far above its middle there's room.
pub view Reaction(fish: Fish, top: F64) {
  if staging.fresh_ending(game.station, fish) is some(ending) {
    <g class="speech {ending.name}" transform="translate(70 {top - 10.0})">
      <path d="M-46-20H46Q60-20 60-6V4Q60 18 46 18H-24L-44 32-40 18Q-60 18-60 4V-6Q-60-20-46-20Z"/>
      <text y="6">{exclamation(ending)}</text>
    </g>
  }

  for who in Wrasse.all {
    change = staging.fresh_impression(game.station, fish, who)
    if change != 0 {
      <text class="change" class.lost={change < 0} x="-30" y={top - 20.0 * F64(Int(who))}>
        "{who.title} {words.signed(change)}"
      </text>
    }
  }
}

// A bar under a waiting traveler, which runs out when it leaves.
pub view Fuse(fish: Fish, y: F64) {
  if game.station.crowd.place(fish).beats_left(fish, game.station.beat) is some(left) {
    <rect class="fuse-track" x="-30" y={y} width="60" height="7" rx="3.5"/>
    <rect
      class="fuse"
      class.short={left <= 3}
      x="-30"
      y={y}
      width={60 * left / traveler_patience}
      height="7"
      rx="3.5"
    />
  }
}
