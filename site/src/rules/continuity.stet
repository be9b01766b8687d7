// All that may happen to a piece between one moment of a swim and the next, which is `now`.
// `Swim.step` claims it. It's written apart from the code that moves pieces, and should stay so.
import ./piece { Distance, Perch, Piece, flight_time, tusk_length }
import ./reactions { Reaction }
import ./setup { Rank, last_rank }
import ./wardrobe { Form, Item }

// A piece stays with its narwhal until it comes off, and lands on the tusk that it set off for.
// Until then, or for good if it's stranded, its place doesn't change.
pub spec fn moves_lawfully(before: Piece, after: Piece, now: Distance) -> Bool {
  match before.place {
    :carried(was) => perch_at(after, now) is some(perch)
      and perch.rank == was.rank
      and -1 <= perch.offset - was.offset <= 1
    :popped(_, at, to) | :stolen(_, at, to) if now >= at + flight_time => perch_at(after, now)
      == Perch { rank: to, offset: tusk_length }
    else => after.place == before.place
  }
}

// Only being speared makes a piece narrower. It only widens on a narwhal, a centimeter at a time.
pub spec fn is_resized_lawfully(before: Piece, after: Piece, now: Distance) -> Bool {
  after.width == match before.place {
    :carried(_) if before.width < before.full_width => before.width + 1
    :popped(_, at, to) if now >= at + flight_time => speared_width(before.width, to)
    else => before.width
  }
}

spec fn speared_width(width: Int, by: Rank) -> Int {
  if width <= 60 { return width }
  max(width * (if by == last_rank { 54 } else { 92 }) / 100, 60)
}

// A piece only changes form by a reaction, whose cause is on the same narwhal.
pub spec fn reacts_lawfully(before: [Piece], after: [Piece], now: Distance) -> Bool {
  after.size == before.size and every index, piece in after {
    piece.form == before[index].form or any other in 0..after.size {
      turns(after[other].item, before[index].form, piece.form)
        and are_together(piece, after[other], now)
    }
  }
}

// The rest of a step doesn't disturb what the mingling in the middle of it has done.
pub proof fn only_mingling_matters(
  before: [Piece],
  moved: [Piece],
  mingled: [Piece],
  after: [Piece],
  now: Distance,
) {
  require before.size == moved.size and after.size == mingled.size
  require every index, piece in moved { piece.form == before[index].form }
  require reacts_lawfully(moved, mingled, now)
  require every index, was in mingled {
    piece = after[index]
    piece.item == was.item and piece.form == was.form and perch_at(piece, now) == perch_at(was, now)
  }

  claim reacts_lawfully(before, after, now)
}

spec fn turns(cause: Item, from: Form, to: Form) -> Bool {
  any reaction: Reaction {
    reaction.cause == cause and reaction.before == from and reaction.after == to
  }
}

spec fn are_together(a: Piece, b: Piece, now: Distance) -> Bool {
  perch_at(a, now) is some(here) and perch_at(b, now) is some(there) and here.rank == there.rank
}

pub spec fn keeps_stranded(before: [Piece], after: [Piece]) -> Bool {
  after.size == before.size and every index, was in before {
    piece = after[index]
    if was.place is :stranded(_, _) {
      (piece.item, piece.form, piece.width, piece.place)
        == (was.item, was.form, was.width, was.place)
    }
  }
}

// Where the piece is on a narwhal, or where it has come off at this very moment.
pub spec fn perch_at(piece: Piece, now: Distance) -> Perch? {
  match piece.place {
    :carried(perch) => perch
    :popped(from, at, _) | :stolen(from, at, _) | :stranded(from, at) => if at == now {
      from
    } else {
      none
    }
  }
}
