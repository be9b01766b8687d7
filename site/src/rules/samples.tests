// Setups for the other tests.
import ./piece { finish }
import ./setup { Narwhal, Seed, Setup }
import ./swim { Swim }
import ./wardrobe { Item }

pub fn dressed(outfits: [(Item, Narwhal)], seed: Seed = 153) -> Setup {
  var setup = Setup(seed)
  for (item, narwhal) in outfits { setup.give(item, narwhal) }
  setup
}

pub fn dealt(seed: Seed, luck: Int) -> Setup {
  var setup = Setup(seed)
  setup.deal(luck)
  setup
}

pub fn finished(setup: Setup) -> Swim {
  var swim = Swim(setup)
  swim.seek(finish)
  swim
}
