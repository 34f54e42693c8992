// Where everyone is on the stage, and what face they're making. CSS does the swimming in between.
import ../art/animals { Mood }
import ../art/shapes { Point, parasite_spot }
import ../rules/cast { Fish, Wrasse }
import ../rules/opinion { Ending, Visit, impression, is_friend, trusts_either }
import ../rules/season { Season }
import ../rules/station { Station }

pub data Pose { x: F64, y: F64, size: F64, faces_left: Bool = true }

const chair_size = 1.5
const line_size = 0.78

// How far a youngster's mouth is from its middle.
const snout = 42.0

pub table chair(who: Wrasse) -> Point {
  :pip  => Point { x: 292.0, y: 212.0 }
  :nori => Point { x: 292.0, y: 434.0 }
}

pub fn customer_pose(season: Season, fish: Fish) -> Pose {
  if season.phase == :over {
    return if is_friend(season.station.visits, fish) { cruising(fish) } else { at_wreck(fish) }
  }

  match season.station.crowd.place(fish) {
    :away => Pose { x: 1150.0, y: 100.0, size: 0.4 }
    :due(_) => if season.phase == :morning { cruising(fish) } else { approaching(fish) }
    :waiting(_, _) => in_line(season.station.crowd.line(), fish)
    :being_cleaned(who, _) | :finished(who, _) => Pose {
      x: chair(who).x,
      y: chair(who).y,
      size: chair_size,
    }
    :gone(:served, _) if season.phase == :evening => cruising(fish)
    :gone(:served, _) => Pose { x: -160.0, y: 320.0, size: 0.9 }
    :elsewhere | :gone(_, _) => at_wreck(fish)
  }
}

table mooring(fish: Fish) -> (Int, Int) {
  :bruno     => (530, 215)
  :dotty     => (690, 330)
  :marmalade => (690, 190)
  :duchess   => (510, 450)
  :bristle   => (480, 330)
  :morris    => (680, 462)
  :paloma    => (620, 85)
  :tango     => (850, 450)
  :dash      => (770, 80)
  :stiletto  => (450, 100)
  :captain   => (880, 345)
  :luna      => (925, 78)
}

fn cruising(fish: Fish) -> Pose {
  (x, y) = mooring(fish)
  Pose { x: F64(x), y: F64(y), size: 0.8 }
}

// Neighbors in the cast are set apart, so that the first day's six don't bunch up.
fn seat(fish: Fish) -> Int { Int(fish) * 5 % 12 }

fn approaching(fish: Fish) -> Pose {
  Pose { x: F64(470 + seat(fish) * 44), y: F64(58 + seat(fish) % 2 * 48), size: 0.36 }
}

// The line waits in rows of four, which leave room for the tallest fins and a caption. With a third
// row, the fish are drawn smaller.
fn in_line(line: [Fish], fish: Fish) -> Pose {
  position = line.find(fish) else panic("every fish that's waiting is in the line")
  (top, spacing, size) = if line.size > 8 { (236, 132, 0.58) } else { (318, 158, line_size) }
  Pose { x: F64(520 + position % 4 * 132), y: F64(top + position / 4 * spacing), size }
}

fn at_wreck(fish: Fish) -> Pose {
  (column, row) = (seat(fish) % 4, seat(fish) / 4)
  Pose { x: F64(790 + column * 56), y: F64(150 + row * 28), size: 0.3, faces_left: false }
}

// Where a customer's lines of sight start, whatever its size and whichever way it faces.
pub fn Pose.eye(self) -> Point {
  scale = @size / line_size
  Point { x: @x + scale * if @faces_left { -34.0 } else { 34.0 }, y: @y - scale * 8.0 }
}

pub fn cleaner_pose(season: Season, who: Wrasse) -> Pose {
  Point { x, y } = chair(who)
  if season.phase != :open { return Pose { x: x - 40.0, y, size: 1.5, faces_left: false } }
  if season.station.crowd.customer_of(who) is some(fish)
      and season.station.crowd.place(fish) is :being_cleaned(_, _) {
    // It hovers at the parasite that will go next.
    spot = parasite_spot(fish, max(season.station.parasites.on(fish) - 1, 0))
    return Pose { x: x + spot.x * chair_size + snout, y: y + spot.y * chair_size, size: 0.85 }
  }

  // On a break, it turns its back on the line.
  Pose { x: x - 140.0, y: y - 52.0, size: 0.95, faces_left: is_resting(season, who) }
}

// Whether a visit ended at this very beat.
fn is_fresh(station: Station, visit: Visit) -> Bool {
  visit.day == station.day and visit.beat == station.beat
}

fn fresh_visit(station: Station, customer: Fish) -> Visit? {
  station.visits.first_where(visit => is_fresh(station, visit) and visit.customer == customer)
}

pub fn fresh_ending(station: Station, fish: Fish) -> Ending? { fresh_visit(station, fish)?.ending }

// Those who are watching a customer. The line moves on in the same beat that a visit ends, so then
// it's the visit's witnesses.
pub fn onlookers(station: Station, customer: Fish) -> List<Fish> {
  fresh_visit(station, customer)?.witnesses else station.crowd.line()
}

// How far this beat moved a fish's opinion of a cleaner, who ends at most one visit in it.
pub fn fresh_impression(station: Station, fish: Fish, who: Wrasse) -> Int {
  at = station.visits.find_where(visit => is_fresh(station, visit) and visit.cleaner == who)
    else return 0
  impression(station.visits, at, fish)
}

pub fn customer_mood(station: Station, fish: Fish) -> Mood {
  if fresh_ending(station, fish) is some(ending) {
    return if ending == :nibbled { :hurt } else { :happy }
  }

  if station.crowd.place(fish) is :being_cleaned(_, _) { return :blissful }
  if is_friend(station.visits, fish) { return :happy }
  if trusts_either(station.visits, fish) { :calm } else { :wary }
}

// A cleaner that's put on a break is drawn at work until its customer has gone.
pub fn is_resting(season: Season, who: Wrasse) -> Bool {
  season.station.orders.is_on_break(who) and season.station.crowd.customer_of(who) is none
}

pub fn is_napping(season: Season, who: Wrasse) -> Bool {
  is_idle = season.station.crowd.customer_of(who) is none and not is_resting(season, who)
  season.phase == :evening
    or (season.phase == :open and is_idle and not season.station.cleaner(who).has_appetite())
}

pub fn cleaner_mood(season: Season, who: Wrasse) -> Mood {
  if is_napping(season, who) { return :blissful }
  customer = season.station.crowd.customer_of(who) else return :happy
  if fresh_ending(season.station, customer) == Ending.nibbled { :sly } else { :happy }
}
