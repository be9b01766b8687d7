// SVG paths for a crack. The walls go through the very corners that the rules measure.
import random
import ../rules/crack { Crack, length }
import ./point { Point, polyline }

const ripple_length = 24

// A ripple is at most this far from the middle. It's only drawn where that leaves 6 cm to the wall,
// on either side, so that its waves don't touch the ice.
const farthest_ripple = 72
const room_for_ripples = 2 * (farthest_ripple + 6)

pub fn walls(crack: Crack) -> Text { polyline(north_wall(crack)) + polyline(south_wall(crack)) }

pub fn water(crack: Crack) -> Text { polyline(north_wall(crack) + south_wall(crack).reversed()) }

// Shading along the edges, and the odd hairline fracture running back from them.
pub fn hatching(crack: Crack) -> Text {
  hatch_wall(north_wall(crack), outward: -1.0) + hatch_wall(south_wall(crack), outward: 1.0)
}

pub fn ripples(crack: Crack) -> Text {
  var rng = random.new(1), path = ""
  for x in 30..length by 70 {
    if min(crack.room_at(x), crack.room_at(x + ripple_length)) < room_for_ripples { continue }
    side = if rng.chance(0.5) { 1 } else { -1 }
    path.add("M{x} {side * rng.between(44, farthest_ripple)}q6 -5 12 0t12 0")
  }

  path
}

fn north_wall(crack: Crack) -> List<Point> {
  crack.corners.map(corner => Point(F64(corner.x), F64(-corner.north)))
}

fn south_wall(crack: Crack) -> List<Point> {
  crack.corners.map(corner => Point(F64(corner.x), F64(corner.south)))
}

fn hatch_wall(wall: [Point], outward: F64) -> Text {
  var rng = random.new(wall.size + outward.to_int_clamped()), path = ""
  for index in 1..wall.size {
    (from, to) = (wall[index - 1], wall[index])
    count = ((to.x - from.x) / 8.0).ceil().to_int_clamped()
    for step in 0..count {
      edge = from.toward(to, F64(step) / F64(count))
      path.add(polyline([edge, edge + Point(0.5, outward) * (5.0 + 9.0 * rng.float())]))
    }

    if rng.chance(0.16) {
      var fracture: List<Point> = [to]
      for step in 0..rng.between(2, 4) {
        fracture.push(
          fracture[step] + Point(44.0 * rng.float() - 22.0, outward * (12.0 + 16.0 * rng.float()))
        )
      }

      path.add(polyline(fracture))
    }
  }

  path
}
