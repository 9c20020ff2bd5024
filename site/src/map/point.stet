// Points on the map, where y grows downward and bearings are degrees clockwise from north.

pub data Point { x: F64 = 0.0, y: F64 = 0.0 }

pub fn Point.toward(self, bearing: F64, distance: F64) -> Point {
  angle = bearing.to_radians()
  Point { x: @x + distance * angle.sin(), y: @y - distance * angle.cos() }
}

pub fn Point.shifted(self, x: F64, y: F64) -> Point { Point { x: @x + x, y: @y + y } }

pub fn Point.distance(self, other: Point) -> F64 { (@x - other.x).hypot(@y - other.y) }

pub fn mix(from: F64, to: F64, part: F64) -> F64 { from + (to - from) * part }

pub fn Point.mixed(self, to: Point, part: F64) -> Point {
  Point { x: mix(@x, to.x, part), y: mix(@y, to.y, part) }
}

// The point as it's written in a path or a transform.
pub fn Point.svg(self) -> Text { "{@x.to_fixed(1)} {@y.to_fixed(1)}" }

// The degrees that a length takes up on a circle.
pub fn degrees(length: F64, radius: F64) -> F64 { (length / radius).to_degrees() }

// Continues a path round a circle, from one bearing to another that's under a full turn away.
pub fn arc_on(centre: Point, radius: F64, from: F64, to: F64) -> Text {
  is_long = if (to - from).abs() > 180.0 { 1 } else { 0 }
  is_clockwise = if to > from { 1 } else { 0 }
  "A{radius} {radius} 0 {is_long} {is_clockwise} {centre.toward(to, radius).svg()}"
}

pub fn arc(centre: Point, radius: F64, from: F64, to: F64) -> Text {
  "M{centre.toward(from, radius).svg()}{arc_on(centre, radius, from, to)}"
}

expect arc(Point { x: 20.0, y: 20.0 }, 10.0, 90.0, -180.0) == "M30.0 20.0A10 10 0 1 0 20.0 30.0"
