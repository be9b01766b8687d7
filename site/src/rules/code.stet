// A setup written short enough for a link, such as "153-abcde-a___c_bc________". That's the seed,
// the line's initials, and the initial of each item's wearer.
must not panic

import ./setup { Narwhal, Seed, Setup }
import ./wardrobe { Item }

pub fn encode(setup: Setup) -> Text {
  claim spells(result, setup)

  wearers = Item.all.map(item => setup.wearer(item).map(initial) else "_")
  line = setup.line.map(initial)
  proof letters_join(wearers)
  proof letters_join(line)
  prove every rank in 0..5 { line.join("")[rank] == letter_for(setup.line[rank]) }
  prove every item: Item {
    wearers.join("")[Int(item)] == letter_for(setup.wearer(item))
  }

  "{setup.seed}-{line.join("")}-{wearers.join("")}"
}

pub fn decode(code: Str) -> Setup? {
  claim if result is some(it) { spells(code, it) }

  [seed, line, wearers] = code.split('-').list() else return none
  if line.size != Narwhal.all.size or wearers.size != Item.all.size { return none }
  var setup = Setup(try Seed.of(try seed.to_int()))
  for rank, letter in line.bytes { setup.move(try with_initial(letter), rank) }
  for index, letter in wearers.bytes { setup.give(Item.all[index], with_initial(letter)) }

  // This turns away a line that names someone twice, and a wearer that nobody has heard of.
  if encode(setup) == code { setup } else { none }
}

pub proof fn a_code_never_reads_as_another_setup(setup: Setup) {
  claim if encode(setup) returns code and decode(code) returns some(read_back) {
    read_back == setup
  }

  if encode(setup) returns code and decode(code) returns some(read_back) {
    a_code_spells_one_setup(code, setup, read_back)
  }
}

spec fn letter_for(wearer: Narwhal?) -> u8 {
  if wearer is some(it) { it.name[0] } else { '_' }
}

// The line and the wearers, with a dash before each, are the last 23 bytes.
spec fn spells(code: [u8], setup: Setup) -> Bool {
  code.size >= 23
    and code[..code.size - 23] == signed_decimal(setup.seed)
    and (every rank in 0..5 { code[code.size - 22 + rank] == letter_for(setup.line[rank]) })
    and every item: Item {
      code[code.size - 16 + Int(item)] == letter_for(setup.wearer(item))
    }
}

proof fn a_code_spells_one_setup(code: [u8], first: Setup, second: Setup) {
  require spells(code, first) and spells(code, second)
  claim first == second

  prove parsed_int(signed_decimal(first.seed)) == first.seed
  prove parsed_int(signed_decimal(second.seed)) == second.seed
}

proof fn letters_join(letters: [Text]) {
  require every letter in letters { letter.size == 1 }
  claim letters.join("").size == letters.size
  claim every index, letter in letters { letters.join("")[index] == letter[0] }

  if letters.size > 0 { letters_join(letters[..letters.size - 1]) }
}

fn initial(narwhal: Narwhal) -> Text { narwhal.name.first_bytes(1) }

fn with_initial(letter: u8) -> Narwhal? {
  Narwhal.all.first_where(narwhal => narwhal.name[0] == letter)
}

test "a setup reads back from its code" (seed: Seed, luck: Int, leaders: List<Narwhal>) {
  var setup = Setup(seed)
  setup.deal(luck)
  for narwhal in leaders { setup.move(narwhal, 0) }
  expect decode(encode(setup)) == setup
}

test "a damaged code is refused" {
  expect decode(
    each(
      "",
      "153-abcde",
      "0-abcde-________________",
      "1-aacde-________________",
      "1-abcde-z_______________",
      "1-abcé-________________",
    )
  ) is none
}
