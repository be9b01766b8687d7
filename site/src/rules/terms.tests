import ./code
import ./samples { linked, solution }

test "an experiment opens in its crack, in alphabetical order, with only the signed thing on" {
  expect Experiment.all.map(experiment => code.encode(opening_setup(experiment))) == [
    "153-abcde-________________",
    "153-abcde-_______a________",
    "7-abcde-______________e_",
    "42-abcde-_________d______",
    "88-abcde-__e_____________",
    "512-abcde-___________e____",
  ]
}

test "the trials that meet the goals keep the terms too" {
  experiment = each(Experiment.all)
  check(experiment, linked(solution(experiment)))
  expect unworn(experiment, linked(solution(experiment))).is_empty()
}

test "each broken term is named" {
  expect check(:no_trace, linked("154-abcde-_______a________")) fails Breach.other_crack(153)
  expect check(:no_trace, linked("153-abcde-___b___a________")) fails Breach.not_in_kit(:wig)
  expect check(
    :no_trace,
    linked("153-abcde-_______{each("b", "_")}________"),
  ) fails Breach.off_its_signer(:glove, :agnes)
  expect check(:no_trace, linked("153-abcde-______aa________")) fails Breach.overloaded(:agnes, 1)
}

test "in Fair shares a narwhal may start with two things, counting the signed one" {
  check(:fair_shares, linked("512-abcde-_e_________e____"))
  expect check(:fair_shares, linked("512-abcde-_e____e____e____")) fails Breach.overloaded(
    :edmund,
    2,
  )
}

test "a deal hands out the whole kit within the terms" (experiment: Experiment, luck: Int) {
  var setup = linked(solution(experiment))
  deal(experiment, edit setup, luck)
  check(experiment, setup)
  expect setup.items_in_use().size == experiment.kit().size
  expect setup.line == linked(solution(experiment)).line
}

test "every fair deal of Leave no trace comes up" {
  var seen = Set<Text>(), setup = opening_setup(:no_trace)
  for luck in 0..200 {
    deal(:no_trace, edit setup, luck)
    seen.add(code.encode(setup))
  }

  expect seen.size == 4 * 3
}
