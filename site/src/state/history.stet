// The earlier trials that Undo goes back to, each with its experiment.
import extra/undo
import ../rules/attempt { Attempt }
import ../rules/experiments { Experiment }
import ../rules/setup { Setup }
import ./trial

var steps = undo.History<(Experiment?, Setup)>.new()

pub live can_undo = @steps.can_undo()

// Call this just before the trial is replaced.
pub fn remember() { @steps.record((trial.experiment, trial.setup)) }

pub fn clear() { @steps.clear() }

pub fn go_back() {
  var earlier = (copy trial.experiment, copy trial.setup)
  if @steps.undo(edit earlier) {
    trial.line_up(Attempt(earlier.0, earlier.1) catch _ { panic("it kept these terms before") })
  }
}
