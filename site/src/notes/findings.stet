// What the scientist makes of a finished swim.
import ../rules/setup { last_rank }
import ../rules/swim { Swim }

// A true statement about the result, and some ways to explain it as natural behavior.
pub data Finding { evidence: Text, ideas: List<Text>, interest: Int }

// There's always at least one, and the most interesting comes first.
pub fn of(swim: Swim) -> List<Finding> {
  [kebab(swim), litter(swim), chemistry(swim), crime(swim), trade(swim), calm(swim)]
    .filter(finding => finding.interest > 0)
    .sorted_by(finding => -finding.interest)
}

fn kebab(swim: Swim) -> Finding {
  load = swim.load_of(last_rank)
  gained = load.count(piece => piece.arrived_during_swim())
  Finding {
    evidence: "{swim.setup.line[last_rank].label} came out last, with {load.size} things and a smirk.",
    ideas: [
      "The narwhal at the back is the pod's larder.",
      "The tusk evolved as a coat rack.",
      "Wealth trickles down, but only in narwhals.",
      "This is how a pod crowns its monarch.",
      "It is a courtship display. It is working on me.",
      "Narwhals mimic kebabs to confuse orcas.",
      "Every pod keeps a lost property office.",
    ],
    interest: if gained >= 2 { 2 * gained } else { 0 },
  }
}

fn litter(swim: Swim) -> Finding {
  count = swim.pieces.count(piece => piece.is_stranded())
  Finding {
    evidence: "They left {count.with_noun("thing", "things")} on the ice.",
    ideas: [
      "Narwhals decorate the ice, like bowerbirds.",
      "Narwhals invented curling.",
      "They leave a trail, to find their way home.",
      "They are setting out bait. They are studying me.",
    ],
    interest: 3 * count,
  }
}

fn chemistry(swim: Swim) -> Finding {
  changed = swim.pieces.filter(piece => piece.form != piece.item.form)
  Finding {
    evidence: "How else to explain the {changed.map(piece => piece.form.label).join(" and the ")}?",
    ideas: [
      "Narwhals use tools. Not well, but they use them.",
      "Equipment ripens on the tusk, like fruit.",
      "The pod has a research program of its own.",
      "Narwhals migrate in order to void warranties.",
    ],
    interest: 2 * changed.size,
  }
}

fn crime(swim: Swim) -> Finding {
  count = swim.log.count(entry => entry.event is :stolen(_, _, _))
  Finding {
    evidence: "I saw {count.with_noun("theft", "thefts")}. (The magnet is a coincidence.)",
    ideas: [
      "The narwhal is a large, wet magpie.",
      "Narwhals need more iron in their diet.",
      "The pod has developed taxation.",
    ],
    interest: 2 * count,
  }
}

fn trade(swim: Swim) -> Finding {
  count = swim.log.count(entry => entry.event is :speared(_, _))
  Finding {
    evidence: "I counted {count.with_noun("handover", "handovers")}.",
    ideas: [
      "Narwhals swim in line to pass on hand-me-downs.",
      "What we have here is a postal service.",
      "Narwhals simply have no sense of property.",
    ],
    interest: min(count, 1),
  }
}

fn calm(swim: Swim) -> Finding {
  Finding {
    evidence: "Five narwhals came out just as they went in.",
    ideas: [
      "Narwhals can swim. More funding is needed.",
      "They know when they are being watched.",
      "It is their day off.",
    ],
    interest: if swim.log.is_empty() { 1 } else { 0 },
  }
}
