import ../rules/piece { finish }
import ../rules/samples { dealt }
import ../rules/swim { Swim }

test "a drawing is as wide as its form, crumpled or not" {
  form = each(Form.all)
  (low, high) = of(form, is_crumpled: each(false, true)).bounds()
  expect high.y.is_near(F64(form.width) / 2.0, 0.001) and low.y.is_near(-high.y, 0.001)
}

// The rules only measure a thing at its widest. This checks that the rest of its ink doesn't reach
// a sloping wall much sooner.
test "no ink that's on a narwhal strays more than 4 cm over the ice" {
  smooth = Form.all.map(form => of(form).points())
  crumpled = Form.all.map(form => of(form, is_crumpled: true).points())
  seed = each(1..=40)
  var swim = Swim(dealt(seed, seed))
  for swum in 0..=finish by 3 {
    swim.seek(swum)
    for piece in swim.pieces {
      :carried(perch) = piece.place else continue
      if swim.crack.room_at(perch.x(swum)) > piece.width + 40 { continue }
      scale = F64(piece.width) / F64(piece.form.width)
      for point in if piece.is_crumpled {
        crumpled[Int(piece.form)]
      } else {
        smooth[Int(piece.form)]
      } {
        room = swim.crack.room_at(perch.x(swum) + (point.x * scale).round().to_int_clamped())
        expect (point.y * scale).abs() <= F64(room) / 2.0 + 4.0
      }
    }
  }
}
