// The crack in the ice. It runs along x, and the narwhals swim down the middle of it.
import random { Rng }
import ./setup { Seed }
import ./wardrobe { widest }

// Anything fits before the entrance, and from the mouth on.
pub const entrance = 1280
pub const mouth = 3260
pub const length = 4900

// No crack has less room than this anywhere.
pub const tightest = 66

// Where the walls are this far from the middle, nothing can touch them.
const clearance = widest / 2

// How far beyond the clearance the edges of open water may go.
const deepest = 85
type Depth = Int where 0 <= it <= deepest

// A bend in the walls, with each wall's distance from the middle. The two are equal wherever
// something could touch them, so a thing that's too wide is too wide on both sides at once.
pub data Corner { x: Position, north: Reach, south: Reach }
pub type Position = Int where 0 <= it <= length
pub type Reach = Int where tightest / 2 <= it <= clearance + deepest

// The narrowest stretch of one narrowing, which begins at x.
pub data Squeeze { key x: Int, gap: Int } where entrance <= x < mouth and tightest <= gap <= widest
pub const squeeze_length = 30

pub type Crack {
  pub readonly squeezes: List<Squeeze>,
  pub readonly corners: List<Corner>,
  // The gap at each centimeter from the entrance to the mouth, measured between the corners.
  gaps: List<Int>,
}
  claim @gaps.size == mouth - entrance
  claim every gap in @gaps { gap >= tightest }

pub fn Crack.new(seed: Seed) -> Crack {
  claim never panics
  claim terminates

  var rng = random.new(seed)
  squeezes: List<Squeeze> = [
    Squeeze { x: 1360, gap: 2 * pick(edit rng, 61, 73) },
    Squeeze { x: pick(edit rng, 1800, 1940), gap: 2 * pick(edit rng, 50, 59) },
    Squeeze { x: pick(edit rng, 2380, 2520), gap: 2 * pick(edit rng, 40, 48) },
    Squeeze { x: pick(edit rng, 2980, 3100), gap: 2 * pick(edit rng, 33, 38) },
  ]

  var corners = pool(edit rng, from: 0, to: 1260, first_depth: 85, last_depth: 16)
  for index, squeeze in squeezes {
    corners.append(narrowing(edit rng, squeeze))
    from = squeeze.end() + 26
    corners.append(match squeezes.get(index + 1) {
      some(next) => pool(edit rng, from, next.start() - 20, 46 - 12 * index, 30 - 8 * index)
      none => pool(edit rng, from, length - 20, 24, 48)
    })
  }

  corners.push(even_corner(length, clearance + 40))
  gaps = List.filled_by(mouth - entrance, index => measure(corners, entrance + index))
  Crack { squeezes, corners, gaps }
}

// The width of the widest thing that fits at x. In open water it says no more than `widest`.
pub fn Crack.room_at(self, x: Int) -> Int {
  claim if x < entrance or x >= mouth { result == widest }
  claim tightest <= result <= widest
  claim never panics

  if entrance <= x < mouth { min(@gaps[x - entrance], widest) } else { widest }
}

// How far each wall juts out. The walls slope gently on both sides, so that the first part of a
// thing to touch them is its widest.
fn Squeeze.jut(self) -> Int { clearance - @gap / 2 }
fn Squeeze.start(self) -> Int { @x - 4 * @jut() }
fn Squeeze.end(self) -> Int { @x + squeeze_length + @jut() * 5 / 2 }

// A link has to keep its crack. Stet promises the same numbers from `below` in later releases, and
// doesn't say so of `between`.
fn pick(edit rng: Rng, low: Int, high: Int) -> Int { low + rng.below(high - low + 1) }

fn even_corner(x: Int, distance: Int) -> Corner { Corner { x, north: distance, south: distance } }

fn narrowing(edit rng: Rng, squeeze: Squeeze) -> List<Corner> {
  jut = squeeze.jut()
  var corners: List<Corner> = [even_corner(squeeze.start(), clearance)]
  for quarter in 1..4 {
    roughness = pick(edit rng, -jut / 13, jut / 13)
    distance = clearance - jut * quarter / 4 + roughness
    corners.push(even_corner(squeeze.start() + jut * quarter, distance))
  }

  corners.push(even_corner(squeeze.x, squeeze.gap / 2))
  corners.push(even_corner(squeeze.x + squeeze_length, squeeze.gap / 2))
  corners.push(even_corner(squeeze.end(), clearance))
  corners
}

// Open water with ragged edges.
fn pool(
  edit rng: Rng,
  from: Position,
  to: Position,
  first_depth: Depth,
  last_depth: Depth,
) -> List<Corner> {
  claim if from < to { result.first()?.x == from }
  claim never panics

  var corners = List<Corner>(), x = from
  while x < to {
    depth = first_depth + (last_depth - first_depth) * (x - from) / (to - from)
    least = clearance + max(depth - 30, depth / 4)
    north = pick(edit rng, least, clearance + depth)
    south = pick(edit rng, least, clearance + depth)
    corners.push(Corner { x, north, south })
    x += pick(edit rng, 14, 64)
  }

  corners
}

// Twice the distance from the middle to the nearer wall, rounded down.
fn measure(corners: [Corner], x: Position) -> Int {
  proved require corners.size > 0 and corners[0].x <= x < corners[corners.size - 1].x
  claim result >= tightest
  claim never panics

  next = corners.partition_point(corner => corner.x <= x)
  (a, b) = (corners[next - 1], corners[next])
  north = a.north * (b.x - x) + b.north * (x - a.x)
  south = a.south * (b.x - x) + b.south * (x - a.x)
  2 * min(north, south) / (b.x - a.x)
}
