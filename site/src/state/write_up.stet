// Writing up the swim that's on the page. That's done once, however often its ending is watched,
// until the narwhals go back to the start.
import ../notes/theories { Theory }
import ../rules/attempt { Attempt }
import ../rules/setup { Setup }
import ./journal
import ./notebook

// A look at a theory's evidence is never written up.
pub type Status = unwritten | written | look(Theory)

var status = Status.unwritten

pub fn begin(take first: Status) { @status = first }

// Notes whatever is new, now that the swim has moved.
pub fn follow(attempt: Attempt) {
  notebook.look_for_discoveries(attempt.swim)
  if attempt.swim.swum == 0 { @status = :unwritten }
  if attempt.swim.is_over() and @status is :unwritten {
    @status = :written
    notebook.explain(attempt.swim)
    journal.submit(attempt)
  }
}

// Several theories may be about one trial, and the latest isn't always the one that was asked for.
pub fn explanation(setup: Setup) -> Theory? {
  if @status is :look(theory) { theory } else { notebook.theory_about(setup) }
}
