import ../rules/crack { Crack, tightest }
import ../rules/piece { Piece, finish }
import ../rules/samples { dealt, finished, scattered }
import ../rules/swim { Swim }

test "a drawing is as wide as its form, crumpled or not" {
  form = each(Form.all)
  (low, high) = of(form, is_crumpled: each(false, true)).bounds()
  expect high.y.is_near(F64(form.width) / 2.0, 0.001) and low.y.is_near(-high.y, 0.001)
}

// The rules only measure a thing at its widest. This checks that the rest of its ink doesn't reach
// a sloping wall much sooner.
test "no ink that's on a narwhal strays more than 4 cm over the ice" {
  smooth = Form.all.map(form => of(form).points())
  crumpled = Form.all.map(form => of(form, is_crumpled: true).points())
  seed = each(1..=40)
  var swim = Swim(dealt(seed, seed))
  for swum in 0..=finish by 3 {
    swim.seek(swum)
    for piece in swim.pieces {
      :carried(perch) = piece.place else continue
      if swim.crack.room_at(perch.x(swum)) > piece.width + 40 { continue }
      scale = F64(piece.width) / F64(piece.form.width)
      for point in if piece.is_crumpled {
        crumpled[Int(piece.form)]
      } else {
        smooth[Int(piece.form)]
      } {
        room = swim.crack.room_at(perch.x(swum) + (point.x * scale).round().to_int_clamped())
        expect (point.y * scale).abs() <= F64(room) / 2.0 + 4.0
      }
    }
  }
}

// The least water between a piece's ink and one wall. `side` is -1 for the north, or 1.
fn clearance(piece: Piece, crack: Crack, x: Int, side: F64) -> F64 {
  scale = F64(piece.width) / F64(piece.form.width)
  var least = 1000.0
  for point in of(piece.form, is_crumpled: piece.is_crumpled).points() {
    room = crack.room_at(x + (point.x * scale).round().to_int_clamped())
    least = min(least, F64(room) / 2.0 - side * point.y * scale)
  }

  least
}

// A lopsided thing, such as the tilted proposal, meets one sloping wall just before the other.
test "whatever pops off is touching one wall, and within 1 cm of the other" {
  set_time_limit(120s)
  var popped = Set<Form>()
  for seed in 1..=200 {
    var swim = Swim(scattered(seed, 1 + seed % 16))
    for entry in finished(swim.setup).log {
      swim.seek(entry.at)
      for piece in swim.pieces {
        (:popped(from, at, _) | :stranded(from, at)) = piece.place else continue
        if at != swim.swum { continue }
        _ = popped.add(piece.form)
        north = clearance(piece, swim.crack, from.x(at), -1.0)
        south = clearance(piece, swim.crack, from.x(at), 1.0)
        expect min(north, south) < 0.01 and max(north, south) < 1.01
      }
    }
  }

  expect Form.all.all(form => popped.has(form) == (form.width > tightest))
}
