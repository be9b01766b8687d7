// A place on the paper, with y pointing down.
pub data Point { x: F64 = 0.0, y: F64 = 0.0 }
pub Point is vector

pub fn Point.new(x: F64, y: F64) -> Point { Point { x, y } }

// Reads a point that's written in the source, such as "3,-4.5".
pub fn parse(text: Str) -> Point {
  (x, some(y)) = text.cut(',') else panic("a point needs a comma")
  Point(x.to_float() else panic("x isn't a number"), y.to_float() else panic("y isn't a number"))
}

pub fn Point.toward(self, other: Point, fraction: F64) -> Point { self + (other - self) * fraction }

// As it's written in an SVG path or transform.
pub fn Point.svg(self) -> Text { "{@x.to_fixed(1)} {@y.to_fixed(1)}" }

pub fn polyline(points: [Point]) -> Text { "M" + points.map(point => point.svg()).join("L") }

expect polyline([parse("3,-4.5"), Point(0.0, 1.0)]) == "M3.0 -4.5L0.0 1.0"
