// The reef from above, with the route that each regular takes to be cleaned.
import ../art/animals { Customer }
import ../game
import ../rules/cast { Fish }
import ../rules/opinion { regard }
import ../scene/staging
import ./regulars
import ./standing { standing_of }

const wash = (430, 235)
const wreck = (690, 265)

// The locals live on the reef, and the travelers come in from the deep water around it.
table home(fish: Fish) -> (Int, Int) {
  :bruno     => (250, 160)
  :dotty     => (410, 96)
  :marmalade => (585, 122)
  :duchess   => (228, 292)
  :bristle   => (385, 378)
  :morris    => (565, 372)
  :paloma    => (84, 72)
  :tango     => (70, 228)
  :dash      => (96, 394)
  :stiletto  => (896, 66)
  :captain   => (918, 210)
  :luna      => (880, 388)
}

pub view Atlas() {
  live present = Fish.all.filter(fish => fish.first_day <= game.station.day)

  <div class="scroller" tabindex="0" role="group" aria-label="A map of the reef">
    <svg viewBox="0 0 1000 470">
      <Atoll/>
      for fish in @present { <Route fish={fish}/> }
      <Landmark at={wash} name="Reef Wash" is_ours={true}/>
      <Landmark at={wreck} name="Shrimp & Sons" is_ours={false}/>
      for fish in @present { <Home fish={fish}/> }
    </svg>
  </div>
  <p class="muted">
    "Each trail leads to where that fish prefers to be cleaned. The better it thinks of Pip and Nori, the wider its trail."
  </p>
}

view Atoll() {
  <rect class="deep" width="1000" height="470"/>
  <path
    class="shelf"
    d="M150 210C150 80 300 18 460 24S800 70 826 210 720 456 490 454 150 360 150 210Z"
  />
  <path
    class="crest"
    d="M200 215C200 110 320 62 460 64S752 100 778 215 690 412 490 412 200 330 200 215Z"
  />
  <path
    class="knobs"
    d="M200 215C200 110 320 62 460 64S752 100 778 215 690 412 490 412 200 330 200 215Z"
  />
}

view Route(fish: Fish) {
  live standing = standing_of(game.station.visits, fish)
  live from = home(fish)
  live to = if @standing == :prefers_shrimp { wreck } else { wash }

  if @standing != :stranger {
    <path
      class="route"
      id="route-{fish.name}"
      d="M{@from.0} {@from.1}Q{(@from.0 + @to.0) / 2} {(@from.1 + @to.1) / 2 - 50} {@to.0} {@to.1}"
      stroke={@standing.color}
      stroke-width={3 + max(regard(game.station.visits, fish), 0) / 12}
    />
  }
}

view Landmark(at: (Int, Int), name: Str, is_ours: Bool) {
  <g class="landmark" class.ours={is_ours} transform="translate({at.0} {at.1})">
    <rect x="-66" y="-19" width="132" height="38" rx="10"/>
    <text y="6">{name}</text>
  </g>
}

view Home(fish: Fish) {
  live standing = standing_of(game.station.visits, fish)

  <g
    class="home"
    id="home-{fish.name}"
    transform="translate({home(fish).0} {home(fish).1})"
    role="button"
    tabindex="0"
    aria-label="{fish.title}: {@standing.title}"
    on.click={regulars.inspect(fish)}
    on.keydown.enter.prevent={regulars.inspect(fish)}
    on.keydown.space.prevent={regulars.inspect(fish)}
  >
    <circle r="35" stroke={@standing.color}/>
    <g transform="translate(-2 0) scale(0.38)">
      <Customer
        fish={fish}
        parasites={game.station.parasites.on(fish)}
        health={game.health[Int(fish)]}
        mood={staging.customer_mood(game.station, fish)}
      />
    </g>
    <text y="51">{fish.title}</text>
    <text class="standing" y="65" fill={@standing.color}>{@standing.title}</text>
  </g>
}
