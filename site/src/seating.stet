// Where things go in the drawing of the table, whose center is the origin.

pub const plate_radius = 46.0

pub data Point { x: F64, y: F64 }

// A curve from `start` to `tip`, which is pulled toward the two points between them.
pub data Arrow { start: Point, first_pull: Point, last_pull: Point, tip: Point }

// The direction of the arrowhead, in degrees.
pub fn Arrow.heading(self) -> F64 { heading(@last_pull, @tip) }

const center = Point { x: 0.0, y: 0.0 }

// The table grows with the club, so that there's always room for an arrow between two plates.
pub fn radius(seats: Size) -> F64 { max(190.0, F64(seats) * 25.0) }

// The first seat is at the top, and the rest follow clockwise. A pair sits side by side.
pub fn place(seat: Size, seats: Size) -> Point {
  first = if seats == 2 { -180.0 } else { -90.0 }
  go(center, first + 360.0 * F64(seat) / F64(seats), radius(seats))
}

// Names grow with a large table, so that they can still be read once it's scaled to fit.
pub fn name_size(seats: Size) -> F64 { (radius(seats) / 15.0).clamp(20.0, 30.0) }

// A name goes on the outer side of its plate. At a crowded table it leans away from the arrows too.
pub fn name_place(seat: Size, seats: Size) -> Point {
  plate = place(seat, seats)
  lean = if seats > 8 { 45.0 * plate.x / radius(seats) } else { 0.0 }
  drop = plate_radius + name_size(seats) * 0.9
  Point { x: plate.x + lean, y: if plate.y < -1.0 { plate.y - drop } else { plate.y + drop } }
}

pub fn arrow(from: Size, to: Size, seats: Size) -> Arrow {
  if from == to { return loop_back(place(from, seats)) }

  (a, b) = (place(from, seats), place(to, seats))
  middle = Point { x: (a.x + b.x) * 0.42, y: (a.y + b.y) * 0.42 }

  // Every arrow bows to its left, so that two cooks who point at each other make a ring.
  bend = go(middle, heading(a, b) - 90.0, 24.0)
  start = go(a, heading(a, bend), plate_radius + 4.0)
  tip = go(b, heading(b, bend), plate_radius + 12.0)
  Arrow { start, first_pull: halfway(start, bend), last_pull: halfway(tip, bend), tip }
}

fn loop_back(plate: Point) -> Arrow {
  inward = heading(plate, center)
  Arrow {
    start: go(plate, inward - 13.0, plate_radius + 4.0),
    first_pull: go(plate, inward - 22.0, plate_radius + 65.0),
    last_pull: go(plate, inward + 22.0, plate_radius + 65.0),
    tip: go(plate, inward + 13.0, plate_radius + 12.0),
  }
}

fn heading(from: Point, to: Point) -> F64 { (to.y - from.y).atan2(to.x - from.x).to_degrees() }

fn go(from: Point, degrees: F64, distance: F64) -> Point {
  angle = degrees.to_radians()
  Point { x: from.x + distance * angle.cos(), y: from.y + distance * angle.sin() }
}

fn halfway(a: Point, b: Point) -> Point { Point { x: (a.x + b.x) / 2.0, y: (a.y + b.y) / 2.0 } }
