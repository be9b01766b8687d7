import ../ink/lettering
import ../rules/attempt { Attempt }
import ../rules/experiments { Experiment }
import ../rules/samples { dealt, dressed, finished, scattered }
import ../rules/setup { Narwhal, Seed }
import ../rules/wardrobe { Item }

test "the evidence is what happened" {
  swim = finished(dressed([
    (:tutu, :edmund), (:life_ring, :edmund), (:magnet, :agnes), (:battery, :bjorn),
  ]))
  expect findings.of(swim).map(finding => finding.evidence) == [
    "They left 2 things on the ice.",
    "How else to explain the electromagnet?",
    "I saw 1 theft. (The magnet is a coincidence.)",
    "I counted 1 handover.",
  ]
}

test "any result can be explained" (outfits: List<(Item, Narwhal)>) {
  found = findings.of(finished(dressed(outfits)))
  expect not found.is_empty()
  expect found.all(finding => lettering.can_write(finding.evidence + finding.ideas.join("")))
}

test "no idea is on the page twice, and the oldest make room" {
  var theories = Theories()
  for luck in 1..=20 {
    theories.explain(finished(dealt(153, luck)))
    expect theories.newest_first[0].number == luck
    expect Set.of(theories.newest_first.map(theory => theory.idea)).size == min(luck, 7)
  }
}

test "even when ideas run out, a theory is never replaced by itself" {
  var theories = Theories()
  for seed in 1..=10 {
    theories.explain(finished(dressed([], seed: seed)))
    expect theories.newest_first.get(1)?.idea != theories.newest_first[0].idea
  }
}

test "a theory that has been saved leads back to the ending that it explains" (
  seed: Seed,
  count: u8,
  open: Experiment?,
) {
  swim = finished(scattered(seed, Int(count) % 17))
  var theories = Theories()
  theories.explain(swim)
  saved = json.decode<Theories>(json.encode(theories))
  expect saved.newest_first[0].setup() is some(setup) and Attempt.ending(open, setup).swim == swim
}
