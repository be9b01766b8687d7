// What an experiment can ask of a swim at its finish.
must not panic

import ./piece { Piece }
import ./setup { Narwhal }
import ./swim { Swim }
import ./wardrobe { Form }

pub type Goal =
  // It doesn't matter where it is.
  | anywhere(form: Form)
  | on(form: Form, narwhal: Narwhal)
  | stranded(form: Form)
  | nothing_stranded
  | nobody_bare

pub fn Goal.is_met(self, swim: Swim) -> Bool {
  claim result == match self {
    :anywhere(form) => any piece in swim.pieces { piece.form == form }
    :on(form, narwhal) => any piece in swim.pieces {
      piece.form == form
        and piece.place is :carried(perch)
        and swim.setup.line[perch.rank] == narwhal
    }
    :stranded(form) => any piece in swim.pieces {
      piece.form == form and piece.place is :stranded(_, _)
    }
    :nothing_stranded => every piece in swim.pieces { piece.place is not :stranded(_, _) }
    :nobody_bare => every narwhal: Narwhal {
      any piece in swim.pieces {
        piece.place is :carried(perch) and swim.setup.line[perch.rank] == narwhal
      }
    }
  }

  match self {
    :anywhere(form) => swim.pieces.any(piece => piece.form == form)
    :on(form, narwhal) =>
      swim.pieces.any(piece => piece.form == form and holder(piece, swim) == narwhal)
    :stranded(form) => swim.pieces.any(piece => piece.form == form and piece.is_stranded())
    :nothing_stranded => not swim.pieces.any(piece => piece.is_stranded())
    :nobody_bare => not Narwhal.all.any(narwhal => is_bare(narwhal, swim))
  }
}

pub fn holder(piece: Piece, swim: Swim) -> Narwhal? { swim.setup.line[try piece.carrier()] }

pub fn is_bare(narwhal: Narwhal, swim: Swim) -> Bool {
  not swim.pieces.any(piece => holder(piece, swim) == narwhal)
}
