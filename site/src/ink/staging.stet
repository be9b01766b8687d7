// Where things are in the picture, which keeps pace with the narwhals. The middle of the crack is
// at y = 0.
import ../rules/piece { Distance, Perch, Piece, finish, flight_time, tusk_length }
import ../rules/setup { Rank }
import ../rules/swim { Swim }
import ../rules/wardrobe { Form }
import ./drawing
import ./point { Point }

pub const width = 1420.0
pub const height = 468.0

const arc_height = 140.0
const bank = 180.0
const first_berth = 170.0
const berth_length = 160.0
const label_row = 128.0

// The room that a label needs above and below its point, on a phone too, where it's larger.
const label_headroom = 22.0
const label_legroom = 15.0

// How far the middle of each form's drawing is ahead of its widest part.
const overhangs: List<F64> = Form.all.map(form => {
  (low, high) = drawing.of(form).bounds()
  (low.x + high.x) / 2.0
})

// How long each form's drawing is along the tusk. At rest on the ice, that's its height.
const lengths: List<F64> = Form.all.map(form => {
  (low, high) = drawing.of(form).bounds()
  high.x - low.x
})

pub data Pose { at: Point, degrees: F64 = 0.0, scale: F64 }

pub fn Pose.svg(self) -> Text {
  "translate({@at.svg()}) rotate({@degrees.to_fixed(1)}) scale({@scale.to_fixed(3)})"
}

pub fn spot(perch: Perch) -> Point { Point(F64(perch.x(0)), 0.0) }

pub fn forehead(rank: Rank) -> Point { spot(Perch { rank, offset: 0 }) }

pub fn pose_of(piece: Piece, swim: Swim) -> Pose {
  match piece.place {
    :carried(perch) => Pose { at: spot(perch), scale: scale_of(piece) }
    :popped(from, at, to) | :stolen(from, at, to) => flying(piece, from, to, swim.swum - at)
    :stranded(from, at) => skidding(piece, from, at, swim)
  }
}

// A stranded piece's label goes between it and the narwhals, in a row unless the piece is too tall.
pub fn label_spot(piece: Piece, swim: Swim) -> Point {
  rest = pose_of(piece, swim).at
  edge = bank - lengths[Int(piece.form)] * scale_of(piece) / 2.0
  room = if rest.y < 0.0 { label_headroom } else { label_legroom }
  Point(rest.x, rest.y.sign() * min(edge - room, label_row))
}

fn scale_of(piece: Piece) -> F64 { F64(piece.width) / F64(piece.form.width) }

// A piece turns one somersault, and crumples as it comes down on the tusk.
fn flying(piece: Piece, from: Perch, to: Rank, elapsed: Int) -> Pose {
  progress = F64(elapsed) / F64(flight_time)
  side = if Int(piece.item) % 2 == 0 { -1.0 } else { 1.0 }
  rise = Point(0.0, side * arc_height * 4.0 * progress * (1.0 - progress))
  var landed = copy piece
  _ = landed.land(finish)
  Pose {
    at: spot(from).toward(spot(Perch { rank: to, offset: tusk_length }), progress) + rise,
    degrees: side * 360.0 * progress,
    scale: scale_of(piece) + (scale_of(landed) - scale_of(piece)) * progress.powi(4),
  }
}

// A stranded piece skids along the bank like a curling stone, and stops in a berth of its own
// beside the finish. That way it never leaves the picture.
fn skidding(piece: Piece, from: Perch, at: Distance, swim: Swim) -> Pose {
  number = swim.pieces.count(other => {
    other.place is :stranded(_, other_at) and (other_at, Int(other.item)) < (at, Int(piece.item))
  })

  scale = scale_of(piece)
  berth = Point(
    first_berth + berth_length * F64(number / 2),
    (if number % 2 == 0 { -bank } else { bank }) + overhangs[Int(piece.form)] * scale,
  )

  progress = F64(swim.swum - at) / F64(finish - at)
  hop = eased(min(F64(swim.swum - at) / F64(flight_time), 1.0))
  lead = min(F64(finish - at), 4.0 * (width - 100.0 - berth.x)) * progress * (1.0 - progress)
  wobble = 9.0 * (progress * 20.0).sin() * (1.0 - progress)
  x = spot(from).toward(berth, eased(progress)).x + lead
  Pose { at: Point(x, berth.y * hop), degrees: 270.0 * hop + wobble, scale }
}

fn eased(progress: F64) -> F64 { progress * (2.0 - progress) }
