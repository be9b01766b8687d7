// The magnet takes steel from its neighbors. Once it's an electromagnet, nobody is out of reach.
import ./piece { Piece }
import ./setup { Rank, last_rank }

// `index` is the stolen piece's.
pub data Theft { index: Size, from: Rank, by: Rank }

pub fn next_theft(pieces: [Piece]) -> Theft? {
  magnet = try pieces.first_where(piece => piece.item == :magnet)
  thief = try magnet.carrier()
  reach = if magnet.form == :electromagnet { last_rank } else { 1 }
  for index, piece in pieces {
    owner = piece.carrier() else continue
    if piece.item.is_steel and 1 <= (owner - thief).abs() <= reach {
      return Theft { index, from: owner, by: thief }
    }
  }

  none
}
