// Where each piece belongs on the narwhal that has it.
import ./piece { Offset, Piece }

const hat_seat = 4
const first_seat = 34
const last_seat = 108
const most_elbow_room = 54

pub fn seat_for(piece: Piece, pieces: [Piece]) -> Offset {
  proved require pieces.has(piece)

  if is_round_waist(piece) {
    return if piece.item == :tutu { -64 } else { -48 }
  }

  var threaded =
    pieces.filter(other => other.carrier() == piece.carrier() and not is_round_waist(other))
  threaded.sort_by(other => other.joined_at)
  position = threaded.find_where(other => other.item == piece.item) else panic("it's one of them")
  base = if threaded[0].item.spot == :head { hat_seat } else { first_seat }
  step = min(most_elbow_room, (last_seat - base) / max(threaded.size - 1, 1))
  base + position * step
}

fn is_round_waist(piece: Piece) -> Bool {
  piece.item.spot == :waist and not piece.arrived_during_swim()
}
