// A setup written short enough for a link, such as "153-abcde-a___c_bc________". That's the seed,
// the line's initials, and the initial of each item's wearer.
must not panic

import ./setup { Narwhal, Seed, Setup }
import ./wardrobe { Item }

pub fn encode(setup: Setup) -> Text {
  wearers = Item.all.map(item => setup.wearer(item).map(initial) else "_")
  "{setup.seed}-{setup.line.map(initial).join("")}-{wearers.join("")}"
}

pub fn decode(code: Str) -> Setup? {
  [seed, line, wearers] = code.split('-').list() else return none
  if line.size != Narwhal.all.size or wearers.size != Item.all.size { return none }
  var setup = Setup(try Seed.of(try seed.to_int()))
  for rank, letter in line.bytes { setup.move(try with_initial(letter), rank) }
  for index, letter in wearers.bytes { setup.give(Item.all[index], with_initial(letter)) }

  // This turns away a line that names someone twice, and a wearer that nobody has heard of.
  if encode(setup) == code { setup } else { none }
}

fn initial(narwhal: Narwhal) -> Text { narwhal.name.first_bytes(1) }

fn with_initial(letter: u8) -> Narwhal? {
  Narwhal.all.first_where(narwhal => narwhal.name[0] == letter)
}

test "a setup reads back from its code" (seed: Seed, luck: Int, leaders: List<Narwhal>) {
  var setup = Setup(seed)
  setup.deal(luck)
  for narwhal in leaders { setup.move(narwhal, 0) }
  expect decode(encode(setup)) == setup
}

test "a damaged code is refused" {
  expect decode(
    each(
      "",
      "153-abcde",
      "0-abcde-________________",
      "1-aacde-________________",
      "1-abcde-z_______________",
      "1-abcé-________________",
    )
  ) is none
}
