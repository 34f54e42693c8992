// The picture of a lesson.
import ../art/animals { Customer, Mood, Youngster }
import ../rules/plate { Plate, flake_count, watchers_for }
import ./lesson { Lesson }

const prawn = (432, 252)

pub view Tank(lesson: Lesson) {
  live plate = lesson.plate
  live is_raised = @plate.stage is :ready | :over(:caught | :too_soon)
  live mouth = mouth_at(@plate)

  <svg viewBox="0 0 600 340" role="img" aria-label="{lesson.who.title} at the feeding plate">
    <rect width="600" height="340" fill="url(#water)"/>
    <path class="sand" d="M0 318Q150 296 300 316T600 308V340H0Z"/>
    for i in 0..watchers_for(lesson.skill) { <ModelFish index={i}/> }
    <g class="plate" class.raised={@is_raised}>
      <path class="line" d="M370-200V60"/>
      <rect class="board" x="270" y="60" width="200" height="228" rx="22"/>
      <circle class="hole" cx="370" cy="76" r="5"/>
      for index in @plate.flakes_eaten..flake_count {
        <path
          class="flake"
          transform="translate({flake(index).0} {flake(index).1}) rotate({index * 50})"
          d="M-11-5L0-11 11-4 7 9-7 8Z"
        />
      }
      if @plate.stage != :over(:got_away) { <Prawn is_bitten={@plate.stage == :cheating}/> }
    </g>
    <g class="pupil" style.transform="translate({@mouth.0 - 66}px, {@mouth.1}px)">
      <g transform="scale(-1.5 1.5)"><Youngster who={lesson.who} mood={mood_at(@plate)}/></g>
    </g>
  </svg>
}

fn flake(index: Int) -> (Int, Int) {
  (312 + index % 4 * 39, 112 + index / 4 * 56 + index % 2 * 18)
}

fn mouth_at(plate: Plate) -> (Int, Int) {
  match plate.stage {
    :eating if plate.flakes_eaten > 0 => flake(plate.flakes_eaten - 1)
    :cheating | :over(:got_away) => (prawn.0 - 18, prawn.1)
    else => (220, 200)
  }
}

fn mood_at(plate: Plate) -> Mood {
  match plate.stage {
    :cheating | :over(:got_away) => :sly
    :over(:caught) => :hurt
    :over(:too_soon) => :wary
    else => :happy
  }
}

view Prawn(is_bitten: Bool) {
  <g class="prawn" transform="translate({prawn.0} {prawn.1})">
    if is_bitten { <circle class="alarm" r="34"/> }
    <path d="M-18-8C-10-24 20-22 21 0C21 14 8 20-4 18L-14 23-11 13-17 6-3 10C8 10 10-6 0-7C-8-8-12-2-18-8Z"/>
    <path d="M0-18V-7M13-14L6-4M21 0L8 1M14 14L5 8"/>
  </g>
}

view ModelFish(index: Int) {
  <g class="model" transform="translate(538 {110 + index * 110})">
    <path class="stick" d="M0 0V{220 - index * 110}"/>
    <g transform="scale(0.62)">
      <Customer
        fish={if index == 0 { :bruno } else { :paloma }}
        parasites={0}
        health={0}
        mood={:wary}
      />
    </g>
  </g>
}
