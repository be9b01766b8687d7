// What happens when two things meet on one narwhal.
import ./piece { Piece }
import ./wardrobe { Form, Item }

// The cause turns `before` into `after`, and isn't used up. They're tried in this order, so the
// hare has a moment to look around before it eats.
pub table Reaction | cause: Item | before: Form | after: Form {
  inflation        | :kettle     | :glove       | :inflated_glove
  popping          | :kettle     | :corn        | :popcorn
  fever            | :kettle     | :thermometer | :boiled_thermometer
  fury             | :kettle     | :squid       | :furious_squid
  frizz            | :battery    | :wig         | :frizzed_wig
  charging         | :battery    | :magnet      | :electromagnet
  shelter          | :squid      | :umbrella    | :open_umbrella
  review           | :squid      | :proposal    | :reviewed_proposal
  dyeing           | :squid      | :tutu        | :black_tutu
  nibbling         | :top_hat    | :carrot      | :nibbled_carrot
  conjuring        | :carrot     | :top_hat     | :hat_with_hare
}

pub fn Reaction.can_change(self, piece: Piece, pieces: [Piece]) -> Bool {
  if piece.form != @before or piece.carrier() is none { return false }

  // A top hat does nothing until its hare has come out.
  pieces.any(
    other => other.item == @cause and other.carrier() == piece.carrier() and other.form != :top_hat
  )
}
