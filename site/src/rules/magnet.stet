// The magnet takes steel from its neighbors. Once it's an electromagnet, nobody is out of reach.
import ./piece { Piece }
import ./setup { Rank, last_rank }

// `index` is the stolen piece's.
pub data Theft { index: Size, from: Rank, by: Rank }

// There's a magnet, it's on the thief, and it reaches the victim from there.
pub spec fn can_rob(pieces: [Piece], thief: Rank, victim: Rank) -> Bool {
  index = pieces.map(piece => piece.item).find(:magnet) else return false
  :carried(perch) = pieces[index].place else return false
  is_neighbor = victim == thief - 1 or victim == thief + 1
  perch.rank == thief
    and (is_neighbor or (pieces[index].form == :electromagnet and victim != thief))
}

pub spec fn explains_every_theft(pieces: [Piece]) -> Bool {
  every piece in pieces {
    if piece.place is :stolen(from, _, to) {
      piece.item.is_steel and can_rob(pieces, to, from.rank)
    }
  }
}

pub spec fn has_steel_in_reach(pieces: [Piece]) -> Bool {
  any piece in pieces {
    piece.item.is_steel
      and piece.place is :carried(perch)
      and any thief: Rank { can_rob(pieces, thief, perch.rank) }
  }
}

pub fn next_theft(pieces: [Piece]) -> Theft? {
  claim match result {
    some(theft) => theft.index < pieces.size
      and pieces[theft.index].item.is_steel
      and pieces[theft.index].carrier() == theft.from
      and can_rob(pieces, theft.by, theft.from)
    none => not has_steel_in_reach(pieces)
  }

  magnet = try pieces.first_where(piece => piece.item == :magnet)
  thief = try magnet.carrier()
  reach = if magnet.form == :electromagnet { last_rank } else { 1 }
  for index, piece in pieces {
    owner = piece.carrier() else continue
    if piece.item.is_steel and 1 <= (owner - thief).abs() <= reach {
      return Theft { index, from: owner, by: thief }
    }
  }

  none
}
