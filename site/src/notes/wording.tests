import ../ink/lettering
import ../rules/samples { finished, linked }

test "the goals are the ones that the owner set" {
  expect Experiment.all.map(it => "{heading(it)}: {it.goals().map(aim).join("; ")}") == [
    "1. Lunch: Popcorn on Edmund",
    "2. Leave no trace: Glove inflated; Nothing stranded",
    "3. Peer review: Reviewed proposal on Bjorn; Open umbrella stranded; Tutu undyed",
    "4. The budget: Electromagnet made; Boiled thermometer on Agnes",
    "5. Magic show: Hat with hare on Clive; Electrified wig on Clive; Electromagnet made",
    "6. Fair shares: Thermometer boiled; Nothing stranded; Every narwhal has something",
  ]
}

fn missed(goal: Goal, link: Str) -> Text { instead_of(goal, finished(linked(link))) }

test "a thing in the wrong place or the wrong form is accounted for" {
  lunch = Goal.on(:popcorn, :edmund)
  expect missed(lunch, "153-eabcd-______a____b____") == "The popcorn is on Dot."
  expect missed(lunch, "153-abcde-______e____e____") == "The popcorn is stranded."
  expect missed(lunch, "153-abcde-______b____a____")
    == "The corn cob never reacted with the hot kettle, and is on Agnes."
  expect missed(:anywhere(:inflated_glove), "153-abcde-c_____ba________")
    == "The rubber glove never reacted with the hot kettle."
  expect missed(:anywhere(:tutu), "7-acdeb-____b_______bba_") == "The tutu became a black tutu."
}

test "all that's stranded is named, and so is everyone who's bare" {
  expect missed(:nothing_stranded, "153-bcade-d_____ba________") == "The sombrero is stranded."
  expect missed(:nothing_stranded, "153-abcde-e_____ee________")
    == "The sombrero, the hot kettle and the inflated glove are stranded."
  expect missed(:nobody_bare, "512-aebcd-_a____b_acb_____") == "Edmund has nothing."
  expect missed(:nobody_bare, "153-edcba-_______a__bc____") == "Dot and Edmund have nothing."
}

test "the scientist has the words and the letters for any attempt" (
  experiment: Experiment,
  luck: Int,
  leaders: List<Narwhal>,
) {
  var setup = terms.opening_setup(experiment)
  terms.deal(experiment, edit setup, luck)
  for narwhal in leaders { setup.move(narwhal, 0) }
  swim = finished(setup)
  var lines = terms_of(experiment) + [heading(experiment), still_to_be_worn(experiment.kit())]
  for goal in experiment.goals() {
    lines.push(aim(goal))
    if not goal.is_met(swim) { lines.push(instead_of(goal, swim)) }
  }

  for line in lines { expect lettering.can_write(line) }
}
