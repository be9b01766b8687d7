// The ways to line up a different trial: another crack, line, outfit or experiment, or a look at a
// theory's evidence.
import ../notes/theories { Theory }
import ../rules/attempt { Attempt }
import ../rules/experiments { Experiment }
import ../rules/setup { Narwhal, Rank, Seed, Setup, max_seed }
import ../rules/terms
import ../rules/wardrobe { Item }
import ./history
import ./notebook
import ./trial
import ./warning

pub fn give(item: Item, wearer: Narwhal?) { change(next => next.give(item, wearer)) }

pub fn move(narwhal: Narwhal, to: Rank) { change(next => next.move(narwhal, to)) }

pub fn undress() {
  match trial.experiment {
    some(open) => change(next => terms.undress(open, edit next))
    none => change(next => next.undress())
  }
}

pub fn deal() {
  luck = Random.below(1_000_000)
  match trial.experiment {
    some(open) => change(next => terms.deal(open, edit next, luck))
    none => change(next => next.deal(luck))
  }
}

pub fn choose_crack(number: Seed) { change(next => next.seed = number) }

pub fn find_another_crack() {
  choose_crack(1 + (trial.setup.seed + Random.below(max_seed - 1)) % max_seed)
}

fn change(make_change: fn(edit Setup)) {
  var next = copy trial.setup
  make_change(edit next)
  if next == trial.setup { return }
  allowed = Attempt(trial.experiment, next) catch breach { return warning.refuse(breach) }
  history.remember()
  trial.line_up(allowed)
}

pub fn open_experiment(chosen: Experiment) {
  history.clear()
  trial.line_up(Attempt.opening(chosen))
}

pub fn leave_experiment() {
  history.clear()
  trial.line_up(Attempt.free(trial.setup))
}

pub fn show_evidence(theory: Theory) {
  claim never uses notebook.explain
  claim never uses Storage.set

  shown = theory.setup() else return
  ending = Attempt.ending(trial.experiment, shown)
  is_leaving = ending.experiment != trial.experiment
  if shown != trial.setup or is_leaving { history.remember() }
  trial.line_up(ending, status: :look(theory))
  if is_leaving {
    warning.show("That trial needs a free swim. Undo returns to the experiment.")
  }
}
