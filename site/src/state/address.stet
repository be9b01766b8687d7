// The page's address, which holds the trial and its experiment.
import router
import ../notes/wording
import ../rules/attempt { Attempt }
import ../rules/code
import ../rules/experiments { Experiment }
import ../rules/setup { Setup }

pub fn of(attempt: Attempt) -> Href {
  trial = code.encode(attempt.swim.setup)
  match attempt.experiment {
    some(experiment) => "?experiment={experiment.number}&trial={trial}"
    none => "?trial={trial}"
  }
}

// What the address opens, with a warning if that isn't what it asked for.
pub fn follow() -> (Attempt, Text?) {
  var linked: Setup? = none
  if router.query("trial") is some(trial) {
    linked = code.decode(trial)
    if linked is none { return usual("That link is damaged") }
  }

  number = router.query("experiment") else return (Attempt.free(linked else first_setup()), none)
  match (Experiment.all.first_where(it => "{it.number}" == number), linked) {
    (none, none) => usual("There's no such experiment")
    (none, some(setup)) =>
      (Attempt.free(setup), "There's no such experiment, so this is a free swim.")
    (some(experiment), none) => (Attempt.opening(experiment), none)
    (some(experiment), some(setup)) => {
      attempt = Attempt(experiment, setup) catch breach {
        warning = "That link breaks the terms of {experiment.title}, so this is a free swim."
        return (Attempt.free(setup), "{warning} {wording.reason(breach)}")
      }

      (attempt, none)
    }
  }
}

fn usual(why: Str) -> (Attempt, Text?) {
  (Attempt.free(first_setup()), "{why}, so here are the usual outfits.")
}

// A few things are on already, to show where things go.
fn first_setup() -> Setup {
  var first = Setup(153)
  first.give(:sombrero, :agnes)
  first.give(:kettle, :bjorn)
  first.give(:tutu, :clive)
  first.give(:glove, :clive)
  first
}
