// The outline of each customer, drawn around the origin and facing left. Their colors are in
// animals.css.
import ../rules/cast { Fish }

pub data Point { x: F64, y: F64 }

// `patches` are filled and `marks` are stroked, and both are trimmed to the body. Parasites settle
// in an ellipse around `flank`, whose radii are `spread`. No fin reaches below `depth`.
pub data Shape {
  body: Text,
  tail: Text,
  fins: Text,
  patches: Text = "",
  marks: Text = "",
  eye: (Int, Int),
  mouth: (Int, Int),
  flank: (Int, Int),
  spread: (Int, Int),
  depth: Int = 48,
}

const shapes: List<Shape> = Fish.all.map(draw)

pub fn shape_of(fish: Fish) -> read Shape { shapes[Int(fish)] }

// Parasites are set out like a sunflower's seeds, so that any number of them is evenly spread.
pub fn parasite_spot(fish: Fish, index: Int) -> Point {
  shape = shape_of(fish)
  reach = ((F64(index) + 0.8) / 12.0).sqrt()
  angle = F64(index) * 2.4
  Point {
    x: F64(shape.flank.0) + F64(shape.spread.0) * reach * angle.cos(),
    y: F64(shape.flank.1) + F64(shape.spread.1) * reach * angle.sin(),
  }
}

fn draw(fish: Fish) -> Shape {
  match fish {
    :bruno => Shape {
      body: "M-64 5C-56-22-24-35 4-32C28-29 42-14 54-10V11C40 16 26 31-6 32C-34 33-58 23-64 5Z",
      tail: "M48-9Q66-27 77-22Q85 0 77 22Q66 27 48 10Z",
      fins: "M-24-27l6-15 6 7 7-11 6 9 7-9 5 9Q42-43 42-15ZM12 26Q34 45 42 14ZM-24 28Q-16 47-2 30Z",
      patches: "M-66 12Q-10 28 56 7V40H-66Z",
      marks: "M-22-21h0m15-4h0m16 1h0m14 6h0m14 9h0m9 9h0m-15 7h0m-14 9h0m-16 1h0m-17-1h0m6-27h0m20 0h0m8 10h0m-18 7h0m-17-4h0",
      eye: (-41, -8),
      mouth: (-54, 10),
      flank: (8, 0),
      spread: (36, 24),
    }
    :dotty => Shape {
      body: "M-46 9Q-38 2-36-14Q-34-30-18-30H20Q34-30 37-14L44-6V8L37 15Q34 29 20 29H-20Q-34 29-38 20Q-48 18-46 9Z",
      tail: "M40-5Q56-20 64-14Q70 1 64 16Q56 22 40 7Z",
      fins: "M14-28Q26-48 33-24ZM14 27Q26 46 33 23Z",
      patches: "M-50 20Q0 26 44 14V34H-50Z",
      marks: "M-6-21h0m15 1h0m15 3h0m7 14h0m-14-2h0m-15-1h0m-8 13h0m16 4h0m15 2h0m-42 7h0m18 1h0",
      eye: (-22, -11),
      mouth: (-38, 11),
      flank: (8, 2),
      spread: (27, 25),
    }
    :marmalade => Shape {
      body: "M-50 3C-46-20-22-30 2-27C22-24 34-12 44-9V10C32 14 22 26-2 27C-26 29-48 21-50 3Z",
      tail: "M38-8Q54-25 65-17Q73 1 65 18Q54 26 38 9Z",
      fins: "M-18-25Q-6-44 8-29Q28-42 34-12ZM10 23Q30 40 35 11ZM-18 24Q-12 44 2 26Z",
      marks: "M-21-32Q-10 0-22 32M14-32Q3-2 16 32M41-16V16",
      eye: (-34, -6),
      mouth: (-41, 10),
      flank: (8, 0),
      spread: (30, 22),
    }
    :duchess => Shape {
      body: "M-54 8Q-44-2-36-18C-22-44 20-46 42-28Q48-16 46-7V8Q48 20 40 30C18 46-24 42-40 22Q-52 18-54 8Z",
      tail: "M42-7L66-20Q73 0 66 21L42 8Z",
      fins: "M-18-34Q20-58 60-34Q50-26 44-14ZM-6 36Q28 54 54 32L44 14ZM-26 28Q-22 48-8 54L-12 32Z",
      patches: "M-60-40H-26Q-12 0-26 44H-60Z",
      marks: "M-17-22Q10-36 44-34M-14-11Q14-24 50-23M-13 0Q16-12 50-12M-13 11Q18 0 50-1M-14 22Q18 12 50 10M-17 33Q18 24 50 21",
      eye: (-31, -6),
      mouth: (-44, 12),
      flank: (12, 0),
      spread: (31, 32),
      depth: 54,
    }
    :bristle => Shape {
      body: "M-46 4C-46-22-26-37-2-37C22-37 36-18 46-6V7C36 20 22 38-2 38C-26 38-46 28-46 4Z",
      tail: "M42-5Q56-19 64-13Q69 1 64 14Q56 20 42 6Z",
      fins: "M-36-20l-7-14 15 6-2-16 13 10 3-17 9 15 9-15 3 17 13-10-2 16 15-4-7 16ZM-34 24l-6 13 14-5-1 15 12-11 4 16 8-14 9 14 3-16 12 9-1-15 15 3-7-14Z",
      patches: "M-50 10Q0 20 50 3V44H-50Z",
      marks: "M-10-27h0m15-1h0m13 8h0m11 11h0m-15 2h0m-12-8h0m-3 16h0",
      eye: (-26, -11),
      mouth: (-36, 13),
      flank: (7, 2),
      spread: (29, 30),
      depth: 52,
    }
    :morris => Shape {
      body: "M-76 0C-72-18-50-24-30-20C-8-16 0-4 20-8C40-12 50-22 66-14L70 2C54-2 46 14 24 18C0 23-12 10-32 12C-50 15-72 16-76 0Z",
      tail: "M62-16Q86-10 92 16Q80 4 64 2Z",
      fins: "M-40-20C-14-34 0-12 20-17C42-22 52-32 74-14L60-6 10 4ZM0 16C30 34 52 12 68 2L30 4Z",
      patches: "M-80 6Q-50 10-30 5T22 12 70-2V30H-80Z",
      marks: "M-38-12h0m12 6h0m11-2h0m9 9h0m14 0h0m12 4h0m11-7h0m13-4h0m12-5h0",
      eye: (-57, -8),
      mouth: (-65, 5),
      flank: (4, 1),
      spread: (54, 10),
    }
    :paloma => Shape {
      body: "M-60 4C-58-20-30-31 0-29C24-27 40-14 52-10V10C38 16 24 28-4 29C-30 30-58 24-60 4Z",
      tail: "M46-9Q62-24 82-25Q68-10 70 0Q68 10 82 25Q62 24 46 9Z",
      fins: "M-30-25Q4-48 44-20L42-10ZM2 26Q26 40 44 18L40 10ZM-26 26Q-18 43-6 28Z",
      patches: "M-64 12Q-36 4-28-30H-20Q-22 10-40 30H-64Z",
      marks: "M-8-20q8 6 0 12q8 6 0 12q8 6 0 12M6-24q8 6 0 12q8 6 0 12q8 6 0 12q8 6 0 12M20-18q8 6 0 12q8 6 0 12q8 6 0 12M34-11q7 5 0 11q7 5 0 11",
      eye: (-41, -8),
      mouth: (-51, 9),
      flank: (9, 0),
      spread: (35, 22),
    }
    :tango => Shape {
      body: "M-52 7C-46-20-22-32 4-30C26-28 38-14 48-6V6C38 16 24 30 0 31C-24 32-46 24-52 7Z",
      tail: "M43-5L72-23Q65 0 72 23L43 5Z",
      fins: "M-28-24Q8-52 44-22L40-8ZM-14 28Q18 48 44 21L40 8Z",
      marks: "M-22-19Q14-30 46-3Q20 12-4 4Q-10-6 4-9",
      eye: (-34, -6),
      mouth: (-43, 12),
      flank: (8, 2),
      spread: (31, 24),
    }
    :dash => Shape {
      body: "M-62 7C-54-20-28-32-2-28C22-24 40-8 56-4V4C40 10 20 27-8 28C-34 29-56 22-62 7Z",
      tail: "M51-3Q64-24 82-33Q72-12 68 0Q72 12 82 33Q64 24 51 3Z",
      fins: "M-4-26Q6-44 22-48Q16-26 44-8ZM0 25Q10 42 24 44Q18 24 44 7Z",
      patches: "M-66 6Q0 12 60 0V34H-66Z",
      marks: "M-18-20h0m11 3h0m11-3h0m8 8h0m12 2h0m-24 1h0m-14 1h0",
      eye: (-42, -6),
      mouth: (-52, 12),
      flank: (4, 0),
      spread: (36, 21),
    }
    :stiletto => Shape {
      body: "M-86 5C-64-12-36-19-4-18C26-17 48-9 66-5V5C46 10 24 18-6 18C-36 18-66 15-86 5Z",
      tail: "M61-4L88-23Q80 0 88 23L61 4Z",
      fins: "M-16-16l9-16 12 16ZM32-12l12-15 5 19ZM32 12l12 15 5-19ZM-22 16l10 13 4-13Z",
      patches: "M-90 5Q0 10 70 1V24H-90Z",
      marks: "M-28-20l-4 16M-14-20l-4 17M0-20l-4 17M14-20l-4 17M28-18l-4 15M42-15l-3 12",
      eye: (-55, -4),
      mouth: (-70, 7),
      flank: (4, 0),
      spread: (50, 13),
    }
    :captain => Shape {
      body: "M-86 2C-70-18-36-27-6-25C24-22 48-10 68-6V4C46 12 22 24-10 24C-42 25-72 19-86 2Z",
      tail: "M62-6Q76-32 96-42Q86-14 80 0Q86 12 88 24Q72 18 62 4Z",
      fins: "M-22-23Q-8-50 14-56Q8-36 16-20ZM40-12l12-11 2 15ZM-32 20Q-18 44 4 48Q-6 32-6 20ZM30 15l14 11 1-16Z",
      patches: "M-90 3Q-20 12 70 1V30H-90Z",
      marks: "M-40-8q3 7 0 14M-34-9q3 8 0 16M-28-9q3 8 0 16",
      eye: (-58, -6),
      mouth: (-66, 9),
      flank: (10, -1),
      spread: (42, 17),
    }
    :luna => Shape {
      body: "M-56 4C-52-24-24-40 6-39C26-38 38-30 42-22V24C38 32 24 40 4 40C-26 40-52 28-56 4Z",
      tail: "M36-30Q56-30 53-16Q63-9 56 0Q63 9 53 17Q56 31 36 31Z",
      fins: "M8-36Q16-62 36-68Q34-46 38-26ZM8 37Q16 62 36 68Q34 46 38 27Z",
      patches: "M-60 12Q-10 26 46 12V44H-60Z",
      marks: "M-10-27h0m18-2h0m16 8h0m-22 8h0m28 10h0m-16 4h0",
      eye: (-32, -9),
      mouth: (-46, 10),
      flank: (7, 1),
      spread: (32, 33),
      depth: 68,
    }
  }
}
