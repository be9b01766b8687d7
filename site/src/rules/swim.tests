import ./samples { dealt, dressed, finished, scattered }
import ./setup { Narwhal, Seed }
import ./wardrobe { Item }

// The examples here are worked out from these gaps.
expect Crack(153).squeezes.map(squeeze => squeeze.gap) == [126, 110, 84, 70]

test "a sombrero is handed down the line, one tusk at a time" {
  swim = finished(dressed([(:sombrero, :agnes)]))
  expect swim.log.size == 8
  for rank in 0..4 {
    expect swim.log[2 * rank].event == :popped_off(:sombrero, rank)
    expect swim.log[2 * rank + 1].event == :speared(:sombrero, rank + 1)
  }

  // It's crumpled from 150 to 138, 126 and 115, and then packed.
  expect swim.load_of(4).map(piece => piece.width) == [62]
}

test "a thing that's exactly as wide as a squeeze gets through it" {
  var swim = Swim(dressed([(:proposal, :agnes)]))
  swim.seek(1500)
  expect swim.pieces[0].width == 84 and swim.pieces[0].carrier() == 0
  swim.seek(1850)
  expect swim.log[0].event == :popped_off(:proposal, 0)
}

test "a narrow thing stays where it was put" {
  swim = finished(dressed([(:carrot, :clive)]))
  expect swim.log.is_empty() and swim.pieces[0].carrier() == 2
}

test "what the last narwhal loses is stranded" {
  expect finished(dressed([(:tutu, :edmund)])).pieces[0].is_stranded()
}

test "the next tusk is the next in the line as it has been arranged" {
  var setup = dressed([(:tutu, :edmund)])
  setup.move(:edmund, 0)
  expect finished(setup).log[1].event == :speared(:tutu, 1)
}

test "one narwhal can set off with the whole wardrobe" (narwhal: Narwhal) {
  swim = finished(dressed(Item.all.map(item => (item, narwhal))))
  expect swim.pieces.count(piece => piece.carrier() is not none or piece.is_stranded()) == 16
}

test "a swim ends the same however it's paused and wound back" (seed: Seed, stops: [Distance; 2]) {
  var swim = Swim(dealt(seed, seed))
  for stop in stops { swim.seek(stop) }
  swim.seek(finish)
  expect swim == finished(dealt(seed, seed))
}

// The notes, the faces and the discoveries all come from the log, which no claim is about.
test "following the log tells who has what, at every moment" (seed: Seed, count: u8) {
  var swim = Swim(scattered(seed, Int(count) % 17))
  var told = swim.pieces.map(piece => (piece.form, piece.carrier()))
  for now in 1..=finish {
    logged = swim.log.size
    swim.seek(now)
    for entry in swim.log[logged..] {
      (before, after) = change_told_by(entry.event)
      expect entry.at == now and told.has(before)
      told = told.map(it => if it == before { after } else { it })
    }

    expect told == swim.pieces.map(piece => (piece.form, piece.carrier()))
  }
}

fn change_told_by(event: Event) -> ((Form, Rank?), (Form, Rank?)) {
  match event {
    :popped_off(form, from) | :stolen(form, from, _) => ((form, from), (form, none))
    :speared(form, by) => ((form, none), (form, by))
    :reacted(reaction, on) => ((reaction.before, on), (reaction.after, on))
  }
}

fn ends_in_a_kebab(setup: Setup) -> Bool {
  swim = finished(setup)
  size = swim.load_of(4).size
  size >= 3 and [0, 1, 2, 3].all(rank => swim.load_of(rank).size < size)
}

// Whether each of 1000 swims, in cracks 1 to 1000, ends in a kebab.
fn kebabs_in(setup_for: fn(Seed) -> Setup) -> List<Bool> {
  List.filled_by(1000, index => ends_in_a_kebab(setup_for(index + 1)))
}

test "kebabs are as common as README.md says, for each way of handing things out" {
  set_time_limit(120s)
  surprises = kebabs_in(seed => dealt(seed, seed))
  expect surprises.count(it => it) == 763 and surprises[..40].count(it => it) >= 28
  for (things, kebabs) in [(5, 399), (8, 696), (12, 779)] {
    expect kebabs_in(seed => scattered(seed, things)).count(it => it) == kebabs
  }
}
