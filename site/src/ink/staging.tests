import math { pi }
import ../rules/samples { dealt, dressed, finished, scattered }
import ../rules/setup { Narwhal, Seed, Setup }
import ../rules/wardrobe { Item }

fn overloaded(seed: Seed) -> Setup {
  dressed(Item.all.map(item => (item, Narwhal.edmund)), seed: seed)
}

test "nothing jumps, or leaves the picture" {
  seed = each(1..=12)
  var swim = Swim(each(dealt(seed, seed), overloaded(seed)))
  var before = swim.pieces.map(piece => pose_of(piece, swim).at)
  for swum in 1..=finish {
    swim.seek(swum)
    for index, piece in swim.pieces {
      at = pose_of(piece, swim).at
      expect 60.0 < at.x < width - 60.0 and at.y.abs() < height / 2.0
      expect (at.x - before[index].x).hypot(at.y - before[index].y) < 20.0
      before[index] = at
    }
  }
}

test "all of a thing's ink stays in the picture, as it flies, skids and comes to rest" {
  set_time_limit(120s)
  smooth = Form.all.map(form => drawing.of(form).points())
  crumpled = Form.all.map(form => drawing.of(form, is_crumpled: true).points())
  seed = each(1..=20)
  var swim = Swim(each(scattered(seed, 12), overloaded(seed)))
  for swum in 0..=finish by 8 {
    swim.seek(swum)
    for piece in swim.pieces.filter(it => it.carrier() is none) {
      pose = pose_of(piece, swim)
      (sine, cosine) = ((pose.degrees * pi / 180.0).sin(), (pose.degrees * pi / 180.0).cos())
      points = if piece.is_crumpled { crumpled[Int(piece.form)] } else { smooth[Int(piece.form)] }
      for it in points {
        ink = pose.at + Point(it.x * cosine - it.y * sine, it.x * sine + it.y * cosine) * pose.scale
        expect 0.0 < ink.x < width and ink.y.abs() < height / 2.0
      }
    }
  }

  expect swim.is_over()
}

test "stranded things come to rest apart, and clear of the water" (seed: Seed) {
  swim = finished(overloaded(seed))
  rests = swim.pieces.filter(piece => piece.is_stranded()).map(piece => pose_of(piece, swim).at)
  expect rests.size > 8
  for at in rests {
    expect rests.count(other => (at.x - other.x).hypot(at.y - other.y) < 159.0) == 1
    for corner in swim.crack.corners {
      expect corner.x < finish or F64(max(corner.north, corner.south)) < at.y.abs()
    }
  }
}
