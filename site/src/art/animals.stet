// The drawings of the customers and the cleaners. Each is drawn around the origin, facing left.
import ../rules/cast { Fish, Wrasse }
import ./shapes { parasite_spot, shape_of }

pub table Mood | mouth: Str {
  calm         | "M-5 0q5 3 10 0"
  happy        | "M-5-1q6 8 12-1"
  blissful     | "M-5-1q6 7 12-1"
  wary         | "M-5 2q5-4 10 1"
  hurt         | "M-3 0a3 4 0 1 0 6 0a3 4 0 1 0-6 0"
  sly          | "M-5 0q8 5 12-4"
}

// The page draws this once, and each customer's markings refer to it.
pub view Outlines() {
  <svg class="outlines" aria-hidden="true">
    for fish in Fish.all {
      <clipPath id="outline-{Int(fish)}"><path d={shape_of(fish).body}/></clipPath>
    }
  </svg>
}

// A customer's colors fade as its health does.
pub view Customer(fish: Fish, parasites: Int, health: Int, mood: Mood) {
  live shape = shape_of(fish)

  <g class="animal {fish.name}">
    <g class="skin" style.filter="saturate({min(25 + health * 3 / 2, 115)}%)">
      <path class="tail" d={@shape.tail}/>
      <path class="fins" d={@shape.fins}/>
      <path class="body" d={@shape.body}/>
      <g clip-path="url(#outline-{Int(fish)})">
        <path class="patches" d={@shape.patches}/>
        <path class="marks" d={@shape.marks}/>
      </g>
      <path class="edge" d={@shape.body}/>
    </g>
    <Face eye={@shape.eye} mouth={@shape.mouth} mood={mood}/>
    for index in 0..parasites {
      spot = parasite_spot(fish, index)
      <g class="parasite" transform="translate({spot.x} {spot.y}) rotate({index * 67})">
        <path d="M-2-5v10M2-5v10"/>
        <ellipse rx="4.4" ry="3"/>
      </g>
    }
  </g>
}

pub view Youngster(who: Wrasse, mood: Mood) {
  <g class="animal {who.name}">
    <path class="tail" d="M30-6L54-13Q58 0 54 13L30 6Z"/>
    <path class="fins" d="M-14-12Q10-24 32-8ZM-2 12Q16 21 32 7Z"/>
    <path
      class="body"
      d="M-44 2C-36-12-16-15 0-14C14-13 26-8 36-6V6C24 9 12 14-4 14C-20 15-38 12-44 2Z"
    />
    <path class="patches" d="M-44 2C-36-12-16-15-4-14Q4 0-4 14C-20 15-38 12-44 2Z"/>
    <path class="stripe" d="M-40-2Q0-6 38-5L48-5V5L38 4Q0 3-40 0Z"/>
    <Face eye={(-26, -3)} mouth={(-34, 7)} mood={mood}/>
  </g>
}

view Face(eye: (Int, Int), mouth: (Int, Int), mood: Mood) {
  <g class="eye" transform="translate({eye.0} {eye.1})">
    <circle class="white" r={if mood == :hurt { 8.5 } else { 6.5 }}/>
    if mood == :blissful {
      <path class="line" d="M-4-1q4 5 8 0"/>
    } else {
      <circle class="pupil" cx="-1.4" r={if mood == :hurt { 2.0 } else { 3.7 }}/>
      <circle class="glint" cx="-2.6" cy="-1.5" r="1.2"/>
    }
    if mood is :wary | :sly { <path class="lid" d="M-7 0a7 7 0 0 1 14-3Z"/> }
  </g>
  <path class="line" d={mood.mouth} transform="translate({mouth.0} {mouth.1})"/>
}
