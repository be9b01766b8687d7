// The page's address, which holds the trial and its experiment.
import router
import widgets/toasts
import ../notes/wording
import ../rules/attempt { Attempt }
import ../rules/code
import ../rules/experiments { Experiment }
import ../rules/setup { Setup }

// What the address opened, with a warning if that isn't what it asked for.
pub data Opening { attempt: Attempt, warning: Text? = none }

pub var opening = follow()

task review_link {
  if @opening.warning is some(warning) { toasts.show(warning, kind: :warning) }

  // Such a link may have had no trial, or have opened as a free swim.
  if router.query("experiment") is not none { router.replace(of(@opening.attempt)) }
}

pub fn of(attempt: Attempt) -> Href {
  trial = code.encode(attempt.swim.setup)
  match attempt.experiment {
    some(experiment) => "?experiment={experiment.number}&trial={trial}"
    none => "?trial={trial}"
  }
}

fn follow() -> Opening {
  var linked: Setup? = none
  if router.query("trial") is some(trial) {
    linked = code.decode(trial)
    if linked is none { return usual("That link is damaged") }
  }

  number = router.query("experiment")
    else return Opening { attempt: Attempt.free(linked else first_setup()) }
  match (Experiment.all.first_where(it => "{it.number}" == number), linked) {
    (none, none) => usual("There's no such experiment")
    (none, some(setup)) => free_swim(setup, "There's no such experiment, so this is a free swim.")
    (some(experiment), none) => Opening { attempt: Attempt.opening(experiment) }
    (some(experiment), some(setup)) => {
      attempt = Attempt(experiment, setup) catch breach {
        warning = "That link breaks the terms of {experiment.title}, so this is a free swim."
        return free_swim(setup, "{warning} {wording.reason(breach)}")
      }

      Opening { attempt }
    }
  }
}

fn free_swim(setup: Setup, warning: Str) -> Opening {
  Opening { attempt: Attempt.free(setup), warning }
}

fn usual(why: Str) -> Opening {
  free_swim(first_setup(), "{why}, so here are the usual outfits.")
}

// A few things are on already, to show where things go.
fn first_setup() -> Setup {
  var first = Setup(153)
  first.give(:sombrero, :agnes)
  first.give(:kettle, :bjorn)
  first.give(:tutu, :clive)
  first.give(:glove, :clive)
  first
}
