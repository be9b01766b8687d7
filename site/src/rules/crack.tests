import ./setup { max_seed }

test "a seed always gives the same crack" (seed: Seed) { expect Crack(seed) == Crack(seed) }

expect Crack(1).squeezes != Crack(2).squeezes

test "in every crack, each squeeze is tighter than the last, and as tight as it says" {
  set_time_limit(120s)
  crack = Crack(each(1..=max_seed))
  var last_gap = widest
  for squeeze in crack.squeezes {
    expect squeeze.gap < last_gap
    expect crack.room_at(squeeze.x) == squeeze.gap
    expect crack.gaps[..squeeze.end() - entrance].min() == squeeze.gap
    last_gap = squeeze.gap
  }
}

test "in every crack, the room is the water between the corners that are drawn" {
  set_time_limit(120s)
  crack = Crack(each(1..=max_seed))
  expect crack.corners.first()?.x == 0 and crack.corners.last()?.x == length
  for index in 1..crack.corners.size {
    (a, b) = (crack.corners[index - 1], crack.corners[index])
    expect a.x < b.x
    for x in a.x..b.x {
      along = F64(x - a.x) / F64(b.x - a.x)
      north = F64(a.north) + F64(b.north - a.north) * along
      south = F64(a.south) + F64(b.south - a.south) * along
      expect F64(crack.room_at(x)) == min(north + south + 0.000001, 160.0).floor()
      expect north == south or min(north, south) >= 80.0
    }
  }
}
