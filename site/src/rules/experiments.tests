import ./samples { finished, linked, solution }

fn ticks(experiment: Experiment, link: Str) -> List<Bool> {
  swim = finished(linked(link))
  experiment.goals().map(goal => goal.is_met(swim))
}

test "each experiment has a trial, in its crack and with its kit, that meets all its goals" {
  experiment = each(Experiment.all)
  setup = linked(solution(experiment))
  expect setup.seed == experiment.seed
  expect setup.items_in_use() == experiment.kit().sorted_by(item => Int(item))
  expect not ticks(experiment, solution(experiment)).has(false)
}

test "a goal names a narwhal, and not a place in the line" {
  expect ticks(:lunch, "153-eabcd-______a____b____") == [false]
}

test "a thing has to be in the right form, as well as in the right place" {
  expect ticks(:lunch, "153-abcde-___________e____") == [false]
  expect ticks(:peer_review, "7-acdeb-____b________bb_") == [false, false, true]
  expect ticks(:peer_review, "7-acdeb-____b_______bba_")[1..] == [true, false]
}

test "a stranded thing still counts where only its form matters" {
  expect ticks(:no_trace, "153-abcde-______ee________") == [true, false]
}

test "one bare narwhal is too many" {
  expect ticks(:fair_shares, "512-aebcd-_a____b_acb_____") == [true, true, false]
}
