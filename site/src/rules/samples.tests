// Setups for the other tests.
import random
import ./code
import ./experiments { Experiment }
import ./piece { finish }
import ./setup { Narwhal, Seed, Setup }
import ./swim { Swim }
import ./wardrobe { Item }

pub fn dressed(outfits: [(Item, Narwhal)], seed: Seed = 153) -> Setup {
  var setup = Setup(seed)
  for (item, narwhal) in outfits { setup.give(item, narwhal) }
  setup
}

pub fn dealt(seed: Seed, luck: Int) -> Setup {
  var setup = Setup(seed)
  setup.deal(luck)
  setup
}

// Shuffles the line, and hands out `count` things, each as likely to go to one narwhal as another.
// links.tests has recorded what comes of these setups, so they mustn't change.
pub fn scattered(seed: Seed, count: Size) -> Setup {
  var rng = random.stream(seed, count), setup = Setup(seed)
  for rank, narwhal in rng.sample(Narwhal.all, 5) { setup.move(narwhal, rank) }
  for item in rng.sample(Item.all, count) { setup.give(item, Narwhal.all[rng.below(5)]) }
  setup
}

pub fn finished(setup: Setup) -> Swim {
  var swim = Swim(setup)
  swim.seek(finish)
  swim
}

pub fn linked(link: Str) -> Setup { code.decode(link) else panic("the link was refused") }

// A trial that publishes each experiment, as the owner gave them.
pub table solution(experiment: Experiment) -> Str {
  :lunch       => "153-abcde-______a____b____"
  :no_trace    => "153-bcade-c_____ba________"
  :peer_review => "7-acdeb-____b_______ace_"
  :budget      => "42-bacde-______b_adc_____"
  :magic_show  => "88-abdec-__ea____d_b____c"
  :fair_shares => "512-aebcd-_a____b_acbe____"
}
