import ../rules/samples { dealt, dressed, finished }
import ../rules/setup { Narwhal, Seed, Setup }
import ../rules/wardrobe { Item }

fn overloaded(seed: Seed) -> Setup {
  dressed(Item.all.map(item => (item, Narwhal.edmund)), seed: seed)
}

test "nothing jumps, or leaves the picture" {
  seed = each(1..=12)
  var swim = Swim(each(dealt(seed, seed), overloaded(seed)))
  var before = swim.pieces.map(piece => pose_of(piece, swim).at)
  for swum in 1..=finish {
    swim.seek(swum)
    for index, piece in swim.pieces {
      at = pose_of(piece, swim).at
      expect 60.0 < at.x < width - 60.0 and at.y.abs() < height / 2.0
      expect (at.x - before[index].x).hypot(at.y - before[index].y) < 20.0
      before[index] = at
    }
  }
}

test "stranded things come to rest apart, and clear of the water" (seed: Seed) {
  swim = finished(overloaded(seed))
  rests = swim.pieces.filter(piece => piece.is_stranded()).map(piece => pose_of(piece, swim).at)
  expect rests.size > 8
  for at in rests {
    expect rests.count(other => (at.x - other.x).hypot(at.y - other.y) < 159.0) == 1
    for corner in swim.crack.corners {
      expect corner.x < finish or F64(max(corner.north, corner.south)) < at.y.abs()
    }
  }
}
