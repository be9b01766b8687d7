// A swim, with the experiment that it's in, if any. The page's swim is one of these, so none of its
// controls can break a term.
must not panic

import ./experiments { Experiment }
import ./piece { Distance, finish }
import ./setup { Setup }
import ./swim { Swim, is_straight_swim }
import ./terms { Breach }

pub type Attempt { pub readonly experiment: Experiment?, pub readonly swim: Swim }
  // An experiment's terms are never broken, and nobody sets off until its whole kit is worn.
  claim if @experiment is some(open) {
    terms.are_kept(open, @swim.setup) and (@swim.swum == 0 or terms.is_dressed(open, @swim.setup))
  }
  // The swim depends on its setup and its distance alone, and so not on the experiment.
  claim is_straight_swim(@swim)

pub fn Attempt.new(experiment: Experiment?, setup: Setup) -> Attempt {
  claim succeeds == (if experiment is some(open) { terms.are_kept(open, setup) })
  claim if succeeds {
    result.experiment == experiment and result.swim.setup == setup
  }

  if experiment is some(open) { terms.check(open, setup) }
  Attempt { experiment, swim: Swim(setup) }
}

pub fn Attempt.free(setup: Setup) -> Attempt {
  claim result.experiment is none and result.swim.setup == setup

  Attempt { experiment: none, swim: Swim(setup) }
}

pub fn Attempt.opening(experiment: Experiment) -> Attempt {
  Attempt { experiment, swim: Swim(terms.opening_setup(experiment)) }
}

// A trial at its finish. It's in the experiment if it could be swum there, and otherwise free.
pub fn Attempt.ending(experiment: Experiment?, setup: Setup) -> Attempt {
  claim result.swim.setup == setup and result.swim.swum == finish
  claim every it: Experiment {
    (result.experiment == it)
      == (experiment == it and terms.are_kept(it, setup) and terms.is_dressed(it, setup))
  }

  var swim = Swim(setup)
  swim.seek(finish)
  Attempt(experiment, setup).check_ready() catch _ { return Attempt { experiment: none, swim } }
  Attempt { experiment, swim }
}

pub fn Attempt.check_ready(self) {
  experiment = @experiment else return
  unworn = terms.unworn(experiment, @swim.setup)
  if not unworn.is_empty() { fail Breach.half_dressed(unworn) }
}

pub fn Attempt.seek(edit self, to: Distance) {
  claim fails == (to > 0 and @experiment is some(open) and not terms.is_dressed(open, @swim.setup))
  claim if fails { identical(self, old self) } else { @swim.swum == to }
  claim @experiment == old @experiment and @swim.setup == old @swim.setup

  if to > 0 { @check_ready() }
  @swim.seek(to)
}

// The experiment that this swim has earned a stamp for.
pub fn Attempt.publication(self) -> Experiment? {
  claim every it: Experiment {
    (result == it)
      == (@experiment == it
        and @swim.swum == finish
        and terms.are_kept(it, @swim.setup)
        and terms.is_dressed(it, @swim.setup)
        and every goal in it.goals() { goal.is_met(@swim) })
  }

  experiment = try @experiment
  is_earned = @swim.is_over() and experiment.goals().all(goal => goal.is_met(@swim))
  if is_earned { experiment } else { none }
}
