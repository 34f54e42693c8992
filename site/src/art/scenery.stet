// The reef behind the fish, on a stage that's 1000 wide and 600 high.

pub view Water() {
  <defs>
    <linearGradient id="water" x2="0" y2="1">
      <stop offset="0" stop-color="#3fd0dc"/>
      <stop offset="0.45" stop-color="#1592b8"/>
      <stop offset="1" stop-color="#0b5687"/>
    </linearGradient>
    <linearGradient id="sunbeam" x2="0" y2="1">
      <stop offset="0" stop-color="white" stop-opacity="0.3"/>
      <stop offset="1" stop-color="white" stop-opacity="0"/>
    </linearGradient>
  </defs>
  <rect width="1000" height="600" fill="url(#water)"/>
  for i in 0..5 {
    <path
      class="sunbeam"
      d="M{190 + i * 170} 0h{40 + i % 3 * 22}l-90 480h-130Z"
      fill="url(#sunbeam)"
      style.animation-delay="{i * -1700}ms"
    />
  }
  <path
    class="surface"
    d="M0 0H1000V16q-50 14-100 0t-100 0-100 0-100 0-100 0-100 0-100 0-100 0-100 0-100 0Z"
  />
  <path class="ridge" d="M0 400Q160 330 330 370T620 330Q700 250 800 262T1000 240V600H0Z"/>
  <Wreck/>
  <path class="ridge" d="M0 470Q200 420 420 460T780 420Q900 380 1000 410V600H0Z"/>
  for i in 0..12 {
    <circle
      class="bubble"
      cx={60 + i * 277 % 900}
      cy="610"
      r={2 + i % 4}
      style.animation-delay="{i * -2300}ms"
    />
  }
}

view Wreck() {
  <g class="wreck" transform="translate(885 256) rotate(-7)">
    <path d="M-88-34L74-28L92-44Q84-4 60 10H-62Q-82-6-88-34ZM-22-30V-104H-16V-30ZM-52-84H14V-80H-52ZM26-28V-50H58V-28Z"/>
    <text y="-6">"Shrimp & Sons"</text>
  </g>
}

// More of the coral blooms as the station's reputation grows.
pub view Seabed(reputation: Int) {
  <path
    class="rock"
    d="M0 120Q40 96 74 128Q104 150 84 200Q70 250 100 290Q124 330 96 380Q84 430 130 470Q200 500 230 600H0Z"
  />
  <path
    class="hollow"
    d="M18 250q22-22 40 4t-10 44q-34 0-30-48ZM24 410q30-16 44 16t-22 36q-30-12-22-52Z"
  />
  <path class="sand" d="M0 562Q170 528 340 556T680 560T1000 548V600H0Z"/>
  for i, plant in garden key i {
    <g
      class="plant hue{i % 5}"
      class.blooming={reputation >= plant.blooms_at}
      transform="translate({plant.x} {plant.y}) scale({plant.size})"
    >
      <path class={plant.form.name} d={plant.form.path} style.animation-delay="{i * -700}ms"/>
    </g>
  }
  <Sign/>
}

view Sign() {
  <g class="sign" transform="translate(104 74) rotate(-4)">
    <path d="M-56 20V64M-30 20V66"/>
    <rect x="-84" y="-24" width="168" height="48" rx="9"/>
    <text y="8">"REEF WASH"</text>
  </g>
}

table Form | path: Str {
  staghorn | "M0 0V-26L-16-44V-62M-16-44L-30-50M0-26L14-46L10-70M14-46L30-58M0-12L22-22L32-36M0-10L-24-22"
  weed     | "M0 0Q-14-20 0-40T0-84M12 0Q26-16 14-32T20-62M-12 0Q-26-14-16-28T-24-52"
  anemone  | "M0 0Q-4-20 0-36M-6 0Q-16-14-16-32M6 0Q16-14 16-32M-12 0Q-28-8-30-22M12 0Q28-8 30-22"
  brain    | "M-32 4A32 30 0 0 1 32 4ZM-20-2Q-20-20-2-20Q-20-20-20-2M-8-2Q-6-12 4-12Q-6-12-8-2M20-2Q20-14 10-19Q20-14 20-2"
  tubes    | "M-20 4L-24-36Q-16-42-9-36L-8 4ZM-6 4L-7-56Q2-62 10-56L7 4ZM9 4L13-28Q20-33 27-27L21 4Z"
}

data Plant { form: Form, x: Int, y: Int, size: F64, blooms_at: Int }

fn plant(form: Form, x: Int, y: Int, size: F64, blooms_at: Int) -> Plant {
  Plant { form, x, y, size, blooms_at }
}

const garden: List<Plant> = [
  plant(:staghorn, 48, 572, 1.5, 0),
  plant(:brain, 132, 556, 1.1, 0),
  plant(:weed, 205, 566, 1.1, 0),
  plant(:anemone, 62, 214, 0.9, 0),
  plant(:tubes, 955, 576, 1.2, 0),
  plant(:anemone, 290, 580, 1.0, 5),
  plant(:tubes, 64, 380, 0.9, 0),
  plant(:weed, 895, 588, 0.8, 0),
  plant(:brain, 380, 584, 0.8, 15),
  plant(:staghorn, 810, 590, 0.9, 25),
  plant(:anemone, 104, 486, 0.8, 10),
  plant(:tubes, 470, 592, 0.7, 35),
  plant(:anemone, 725, 590, 0.8, 45),
  plant(:staghorn, 555, 594, 0.7, 55),
  plant(:brain, 640, 592, 0.8, 65),
]

// This darkens whatever was drawn before it.
pub view Night(is_dark: Bool, is_spawning: Bool) {
  <rect class="night" class.fallen={is_dark} width="1000" height="600"/>
  if is_spawning {
    <circle class="moon" cx="330" cy="62" r="38"/>
    for i in 0..60 {
      <circle
        class="spawn"
        cx={40 + i * 379 % 940}
        cy="590"
        r={2 + i % 3}
        style.animation-delay="{i * -570}ms"
      />
    }
  }
}
