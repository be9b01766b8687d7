// A swim, with the experiment that it's in, if any. The page's swim is one of these, so none of its
// controls can break a term.
import ./experiments { Experiment }
import ./piece { Distance }
import ./setup { Setup }
import ./swim { Swim }
import ./terms { Breach }

pub type Attempt { pub readonly experiment: Experiment?, pub readonly swim: Swim }

pub fn Attempt.new(experiment: Experiment?, setup: Setup) -> Attempt {
  if experiment is some(open) { terms.check(open, setup) }
  Attempt { experiment, swim: Swim(setup) }
}

pub fn Attempt.free(setup: Setup) -> Attempt { Attempt { experiment: none, swim: Swim(setup) } }

pub fn Attempt.opening(experiment: Experiment) -> Attempt {
  Attempt { experiment, swim: Swim(terms.opening_setup(experiment)) }
}

pub fn Attempt.check_ready(self) {
  experiment = @experiment else return
  unworn = terms.unworn(experiment, @swim.setup)
  if not unworn.is_empty() { fail Breach.half_dressed(unworn) }
}

pub fn Attempt.seek(edit self, to: Distance) {
  if to > 0 { @check_ready() }
  @swim.seek(to)
}

// The experiment that this swim has earned a stamp for.
pub fn Attempt.publication(self) -> Experiment? {
  experiment = try @experiment
  is_earned = @swim.is_over() and experiment.goals().all(goal => goal.is_met(@swim))
  if is_earned { experiment } else { none }
}
