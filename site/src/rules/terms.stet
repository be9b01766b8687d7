// What an experiment asks of the setup that a swim starts from.
import random
import ./experiments { Experiment }
import ./setup { Narwhal, Seed, Setup }
import ./wardrobe { Item }

pub type Breach =
  | other_crack(fixed: Seed)
  | not_in_kit(item: Item)
  | off_its_signer(item: Item, signer: Narwhal)
  | overloaded(narwhal: Narwhal, most: Size)
  | half_dressed(unworn: List<Item>)

// These are the terms that hold all through the dressing, so some of the kit may be unworn.
pub fn check(experiment: Experiment, setup: Setup) {
  if setup.seed != experiment.seed { fail Breach.other_crack(experiment.seed) }
  for item in Item.all {
    if setup.wearer(item) is not none and not experiment.kit().has(item) {
      fail Breach.not_in_kit(item)
    }
  }

  if experiment.signed() is some((item, signer)) and setup.wearer(item) != signer {
    fail Breach.off_its_signer(item, signer)
  }

  for narwhal in Narwhal.all {
    if load(setup, narwhal) > experiment.most_each {
      fail Breach.overloaded(narwhal, experiment.most_each)
    }
  }
}

fn load(setup: Setup, narwhal: Narwhal) -> Size {
  Item.all.count(item => setup.wearer(item) == narwhal)
}

pub fn unworn(experiment: Experiment, setup: Setup) -> List<Item> {
  experiment.kit().filter(item => setup.wearer(item) is none)
}

pub fn opening_setup(experiment: Experiment) -> Setup {
  var setup = Setup(experiment.seed)
  undress(experiment, edit setup)
  setup
}

// Leaves only the signed thing on.
pub fn undress(experiment: Experiment, edit setup: Setup) {
  setup.undress()
  if experiment.signed() is some((item, signer)) { setup.give(item, signer) }
}

pub fn deal(experiment: Experiment, edit setup: Setup, luck: Int) {
  var rng = random.new(luck)
  undress(experiment, edit setup)
  for item in unworn(experiment, setup) {
    with_room = Narwhal.all.filter(narwhal => load(setup, narwhal) < experiment.most_each)
    setup.give(item, rng.choice(with_room))
  }
}
