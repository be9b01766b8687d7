// How the scientist puts an experiment's terms and goals, and what became of them.
import ../rules/experiments { Experiment }
import ../rules/goals { Goal }
import ../rules/piece { Piece }
import ../rules/reactions { Reaction }
import ../rules/setup { Narwhal }
import ../rules/swim { Swim }
import ../rules/terms { Breach }
import ../rules/wardrobe { Form, Item }

pub fn heading(experiment: Experiment) -> Text { "{experiment.number}. {experiment.title}" }

pub fn terms_of(experiment: Experiment) -> List<Text> {
  var lines: List<Text> = [
    "Crack {experiment.seed} only.",
    "The whole kit is worn, and nothing else.",
    "Each starts with {experiment.most_each.with_noun("thing", "things")} at most.",
  ]

  if experiment.signed() is some((item, signer)) {
    lines.push("{signer.label} signed for {the(item)}, and starts with it.")
  }

  lines
}

pub fn reason(breach: Breach) -> Text {
  match breach {
    :other_crack(fixed) => "This experiment is in crack {fixed} only."
    :not_in_kit(item) => "The {item.form.label} isn't in this experiment's kit."
    :off_its_signer(item, signer) =>
      "{signer.label} signed for {the(item)}, and must start with it."
    :overloaded(narwhal, most) =>
      "{narwhal.label} may start with {most.with_noun("thing", "things")} at most."
    :half_dressed(unworn) => still_to_be_worn(unworn)
  }
}

pub fn still_to_be_worn(items: [Item]) -> Text {
  "Still to be worn: {items.map(item => item.form.label).join(", ")}."
}

pub fn aim(goal: Goal) -> Text {
  match goal {
    :anywhere(:inflated_glove) => "Glove inflated"
    :anywhere(:tutu) => "Tutu undyed"
    :anywhere(:boiled_thermometer) => "Thermometer boiled"
    :anywhere(form) => "{capitalized(form.label)} made"
    :on(form, narwhal) => "{capitalized(form.label)} on {narwhal.label}"
    :stranded(form) => "{capitalized(form.label)} stranded"
    :nothing_stranded => "Nothing stranded"
    :nobody_bare => "Every narwhal has something"
  }
}

// What happened instead, in a finished swim of the whole kit that missed the goal.
pub fn instead_of(goal: Goal, swim: Swim) -> Text {
  match goal {
    :anywhere(form) => "{shortfall(form, swim) else panic("the goal was missed")}."
    :on(form, _) | :stranded(form) => {
      holder = goals.holder(piece_for(form, swim), swim)
      place = holder.map(narwhal => "on {narwhal.label}") else "stranded"
      match shortfall(form, swim) {
        some(clause) => "{clause}, and is {place}."
        none => "The {form.label} is {place}."
      }
    }
    :nothing_stranded => {
      lost = swim.pieces.filter(piece => piece.is_stranded()).map(piece => "the {piece.form.label}")
      "{capitalized(listed(lost))} {if lost.size == 1 { "is" } else { "are" }} stranded."
    }
    :nobody_bare => {
      bare = Narwhal.all.filter(it => goals.is_bare(it, swim)).map(it => Text(it.label))
      "{listed(bare)} {if bare.size == 1 { "has" } else { "have" }} nothing."
    }
  }
}

// This is none if the thing did end in the wanted form.
fn shortfall(wanted: Form, swim: Swim) -> Text? {
  piece = piece_for(wanted, swim)
  if piece.form == wanted { return none }
  match making_of(wanted) {
    some(reaction) => "The {piece.form.label} never reacted with {the(reaction.cause)}"
    none => "The {wanted.label} became a {piece.form.label}"
  }
}

fn making_of(form: Form) -> Reaction? { Reaction.all.first_where(it => it.after == form) }

// The piece that has this form, or might have had it.
fn piece_for(form: Form, swim: Swim) -> Piece {
  first_form = making_of(form)?.before else form
  swim.pieces.first_where(piece => piece.item.form == first_form) else panic("it's in the kit")
}

fn the(item: Item) -> Text { "the {item.form.label}" }

fn capitalized(words: Str) -> Text { words[..1].upper_ascii() + words[1..] }

fn listed(names: [Text]) -> Text {
  last = names.size - 1
  if last == 0 { names[0] } else { "{names[..last].join(", ")} and {names[last]}" }
}
