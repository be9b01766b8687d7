import ./samples { dealt, dressed, finished }
import ./setup { Narwhal, Seed }
import ./wardrobe { Item }

// The examples here are worked out from these gaps.
expect Crack(153).squeezes.map(squeeze => squeeze.gap) == [126, 110, 84, 70]

test "a sombrero is handed down the line, one tusk at a time" {
  swim = finished(dressed([(:sombrero, :agnes)]))
  expect swim.log.size == 8
  for rank in 0..4 {
    expect swim.log[2 * rank].event == :popped_off(:sombrero, rank)
    expect swim.log[2 * rank + 1].event == :speared(:sombrero, rank + 1)
  }

  // It's crumpled from 150 to 138, 126 and 115, and then packed.
  expect swim.load_of(4).map(piece => piece.width) == [62]
}

test "a thing that's exactly as wide as a squeeze gets through it" {
  var swim = Swim(dressed([(:proposal, :agnes)]))
  swim.seek(1500)
  expect swim.pieces[0].width == 84 and swim.pieces[0].carrier() == 0
  swim.seek(1850)
  expect swim.log[0].event == :popped_off(:proposal, 0)
}

test "a narrow thing stays where it was put" {
  swim = finished(dressed([(:carrot, :clive)]))
  expect swim.log.is_empty() and swim.pieces[0].carrier() == 2
}

test "what the last narwhal loses is stranded" {
  expect finished(dressed([(:tutu, :edmund)])).pieces[0].is_stranded()
}

test "the next tusk is the next in the line as it has been arranged" {
  var setup = dressed([(:tutu, :edmund)])
  setup.move(:edmund, 0)
  expect finished(setup).log[1].event == :speared(:tutu, 1)
}

test "one narwhal can set off with the whole wardrobe" (narwhal: Narwhal) {
  swim = finished(dressed(Item.all.map(item => (item, narwhal))))
  expect swim.pieces.count(piece => piece.carrier() is not none or piece.is_stranded()) == 16
}

test "a swim ends the same however it's paused and wound back" (seed: Seed, stops: [Distance; 2]) {
  var swim = Swim(dealt(seed, seed))
  for stop in stops { swim.seek(stop) }
  swim.seek(finish)
  expect swim == finished(dealt(seed, seed))
}

test "the last narwhal usually emerges as a kebab" {
  var kebabs = 0
  for seed in 1..=40 {
    swim = finished(dealt(seed, seed))
    size = swim.load_of(4).size
    if size >= 3 and [0, 1, 2, 3].all(rank => swim.load_of(rank).size < size) { kebabs += 1 }
  }

  expect kebabs >= 28
}
