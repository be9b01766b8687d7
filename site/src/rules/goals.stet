// What an experiment can ask of a swim at its finish.
import ./piece { Piece }
import ./setup { Narwhal }
import ./swim { Swim }
import ./wardrobe { Form }

pub type Goal =
  // It doesn't matter where it is.
  | anywhere(form: Form)
  | on(form: Form, narwhal: Narwhal)
  | stranded(form: Form)
  | nothing_stranded
  | nobody_bare

pub fn Goal.is_met(self, swim: Swim) -> Bool {
  match self {
    :anywhere(form) => swim.pieces.any(piece => piece.form == form)
    :on(form, narwhal) =>
      swim.pieces.any(piece => piece.form == form and holder(piece, swim) == narwhal)
    :stranded(form) => swim.pieces.any(piece => piece.form == form and piece.is_stranded())
    :nothing_stranded => not swim.pieces.any(piece => piece.is_stranded())
    :nobody_bare => not Narwhal.all.any(narwhal => is_bare(narwhal, swim))
  }
}

pub fn holder(piece: Piece, swim: Swim) -> Narwhal? { swim.setup.line[try piece.carrier()] }

pub fn is_bare(narwhal: Narwhal, swim: Swim) -> Bool {
  not swim.pieces.any(piece => holder(piece, swim) == narwhal)
}
