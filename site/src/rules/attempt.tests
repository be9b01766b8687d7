import ./piece { finish }
import ./samples { finished, linked, solution }
import ./setup { Narwhal }

test "every experiment can be published, and not before the finish" {
  experiment = each(Experiment.all)
  var attempt = Attempt(experiment, linked(solution(experiment)))
  attempt.seek(finish - 1)
  expect attempt.publication() is none
  attempt.seek(finish)
  expect attempt.publication() == experiment
}

test "a free swim publishes nothing" {
  var attempt = Attempt.free(linked(solution(each(Experiment.all))))
  attempt.seek(finish)
  expect attempt.publication() is none
}

test "meeting some of the goals publishes nothing" {
  var attempt = Attempt(:no_trace, linked("153-bcade-d_____ba________"))
  attempt.seek(finish)
  expect attempt.publication() is none
}

test "a setup that breaks the terms can't be in the experiment, though it would meet the goal" {
  expect Attempt(:lunch, linked("153-abcde-______d____d____")) fails Breach.overloaded(:dot, 1)
}

test "nobody moves until the whole kit is worn" {
  var attempt = Attempt.opening(:no_trace)
  attempt.seek(0)
  expect attempt.seek(each(1, finish)) fails Breach.half_dressed([:kettle, :sombrero])
  expect attempt.swim.swum == 0
}

test "a trial ends the same in an experiment as out of it" (
  experiment: Experiment,
  luck: Int,
  leaders: List<Narwhal>,
) {
  var setup = terms.opening_setup(experiment)
  terms.deal(experiment, edit setup, luck)
  for narwhal in leaders { setup.move(narwhal, 0) }
  var attempt = Attempt(experiment, setup)
  attempt.seek(finish)
  expect attempt.swim == finished(setup)
}

test "an ending stays in the experiment only if it keeps the terms, with the whole kit worn" {
  (trial, stays) = each(
    ("153-eabcd-______a____b____", true),
    ("153-abcde-______a_________", false),
    ("153-abcde-______d____d____", false),
    ("154-abcde-______a____b____", false),
  )
  attempt = Attempt.ending(:lunch, linked(trial))
  expect attempt.swim == finished(linked(trial))
  expect attempt.experiment == if stays { some(Experiment.lunch) } else { none }
}
