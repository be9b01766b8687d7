// The marks that a drawing is made of. Each is kept as points, so that it can be measured and bent.
import math { pi, tau }
import ./point { Point }

pub table Wash | color: Literal {
  bare         | "none"
  white        | "#fffdf6"
  straw        | "#f0cd7e"
  yellow       | "#ffdf4f"
  orange       | "#f5943b"
  copper       | "#d9824f"
  red          | "#e2503f"
  pink         | "#f9b4cb"
  violet       | "#c3a5e0"
  green        | "#6db574"
  steel        | "#b9c3cf"
  slate        | "#6b7090"
  black        | "#3b4060"
}

// Lines in ink, with a wash of color inside them.
pub data Mark { wash: Wash, lines: List<List<Point>> }

// The path is written as in SVG, with M, L, Q, C and Z, and a comma inside each point.
pub fn shape(wash: Wash, path: Str) -> Mark {
  var lines = List<List<Point>>()
  for part in path.split('M') {
    if not part.is_blank() { lines.push(follow(part.words().list())) }
  }

  Mark { wash, lines }
}

pub fn line(path: Str) -> Mark { shape(:bare, path) }

pub fn oval(wash: Wash, center: Str, radii: Str) -> Mark { ring(wash, center, radii, 32, _ => 1.0) }

pub fn cloud(wash: Wash, center: Str, radii: Str, bumps: Int) -> Mark {
  ring(wash, center, radii, 6 * bumps, step => 0.82 + 0.18 * (F64(step) * pi / 6.0).cos().abs())
}

pub fn burst(wash: Wash, center: Str, radii: Str, spikes: Int) -> Mark {
  ring(wash, center, radii, 2 * spikes, step => if step % 2 == 0 { 1.0 } else { 0.62 })
}

pub fn Mark.moved(self, move: fn(Point) -> Point) -> Mark {
  Mark { wash: @wash, lines: @lines.map(points => points.map(it => move(it))) }
}

pub fn Mark.svg(self) -> Text { @lines.map(points => point.polyline(points)).join("") }

fn ring(wash: Wash, center: Str, radii: Str, steps: Int, reach: fn(Int) -> F64) -> Mark {
  (middle, size) = (point.parse(center), point.parse(radii))
  points = List.filled_by(steps + 1, step => {
    angle = tau * F64(step) / F64(steps)
    middle + Point(size.x * angle.cos(), size.y * angle.sin()) * reach(step)
  })

  Mark { wash, lines: [points] }
}

fn follow(words: [Str]) -> List<Point> {
  start = point.parse(words[0])
  var points: List<Point> = [start], at = 1
  while at < words.size {
    count = point_count(words[at])
    var controls: List<Point> = [points[points.size - 1]]
    for word in words[at + 1..at + 1 + count] { controls.push(point.parse(word)) }
    if count == 0 { controls.push(start) }
    steps = 4 * controls.size - 2
    for step in 1..=steps { points.push(bezier(copy controls, F64(step) / F64(steps))) }
    at += 1 + count
  }

  points
}

fn point_count(command: Str) -> Int {
  match command {
    "Z" => 0
    "L" => 1
    "Q" => 2
    "C" => 3
    else => panic("a path has an unknown command")
  }
}

fn bezier(take controls: List<Point>, fraction: F64) -> Point {
  for size in reverse 1..controls.size {
    for index in 0..size {
      controls[index] = controls[index].toward(controls[index + 1], fraction)
    }
  }

  controls[0]
}

test "a path is followed along its curves, and closed" {
  lines = shape(:red, "M 0,0 Q 4,8 8,0 Z M 1,1 L 2,2").lines
  expect lines.size == 2
  expect lines[0][5] == Point(4.0, 4.0) and lines[0].last() == Point(0.0, 0.0)
}
