// What an experiment asks of the setup that a swim starts from.
must not panic

import random
import ./experiments { Experiment }
import ./setup { Narwhal, Seed, Setup }
import ./wardrobe { Item }

pub type Breach =
  | other_crack(fixed: Seed)
  | not_in_kit(item: Item)
  | off_its_signer(item: Item, signer: Narwhal)
  | overloaded(narwhal: Narwhal, most: Size)
  | half_dressed(unworn: List<Item>)

// The terms that hold all through the dressing. Keep this apart from `check`, which it judges.
pub spec fn are_kept(experiment: Experiment, setup: Setup) -> Bool {
  setup.seed == experiment.seed
    and (every item: Item { setup.wearer(item) is none or experiment.kit().has(item) })
    and (if experiment.signed() is some((item, signer)) { setup.wearer(item) == signer })
    and every narwhal: Narwhal {
      Item.all.count(it => setup.wearer(it) == narwhal)
        <= if experiment.number == 6 { 2 } else { 1 }
    }
}

// The last term, which has to hold before anyone swims.
pub spec fn is_dressed(experiment: Experiment, setup: Setup) -> Bool {
  every item in experiment.kit() { setup.wearer(item) is not none }
}

pub fn check(experiment: Experiment, setup: Setup) {
  claim succeeds == are_kept(experiment, setup)

  if setup.seed != experiment.seed { fail Breach.other_crack(experiment.seed) }
  for item in Item.all {
    if setup.wearer(item) is not none and not experiment.kit().has(item) {
      fail Breach.not_in_kit(item)
    }
  }

  if experiment.signed() is some((item, signer)) and setup.wearer(item) != signer {
    fail Breach.off_its_signer(item, signer)
  }

  for narwhal in Narwhal.all {
    if load(setup, narwhal) > experiment.most_each {
      fail Breach.overloaded(narwhal, experiment.most_each)
    }
  }
}

fn load(setup: Setup, narwhal: Narwhal) -> Size {
  Item.all.count(item => setup.wearer(item) == narwhal)
}

pub fn unworn(experiment: Experiment, setup: Setup) -> List<Item> {
  claim result.is_empty() == is_dressed(experiment, setup)

  experiment.kit().filter(item => setup.wearer(item) is none)
}

pub fn opening_setup(experiment: Experiment) -> Setup {
  claim are_kept(experiment, result)

  var setup = Setup(experiment.seed)
  undress(experiment, edit setup)
  setup
}

// Leaves only the signed thing on.
pub fn undress(experiment: Experiment, edit setup: Setup) {
  claim setup.seed == old setup.seed and setup.line == old setup.line
  claim every item: Item {
    every narwhal: Narwhal {
      (setup.wearer(item) == narwhal) == (experiment.signed() == some((item, narwhal)))
    }
  }

  setup.undress()
  if experiment.signed() is some((item, signer)) { setup.give(item, signer) }
}

pub fn deal(experiment: Experiment, edit setup: Setup, luck: Int) {
  claim setup.seed == old setup.seed and setup.line == old setup.line

  var rng = random.new(luck)
  undress(experiment, edit setup)
  for item in unworn(experiment, setup) {
    with_room = Narwhal.all.filter(narwhal => load(setup, narwhal) < experiment.most_each)
    setup.give(item, rng.choice(with_room))
  }
}

// Nobody gets stuck: the line is free, and whatever wasn't signed for can always come off.
pub proof fn moving_and_undressing_are_allowed(
  experiment: Experiment,
  before: Setup,
  after: Setup,
) {
  require are_kept(experiment, before) and after.seed == before.seed
  require every item: Item {
    after.wearer(item) == before.wearer(item)
      or (after.wearer(item) is none and experiment.signed()?.0 != item)
  }

  claim are_kept(experiment, after)
}
