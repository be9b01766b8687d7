// A swim through the crack. It uses whole numbers, and no clock or chance of its own.
import ./crack { Crack }
import ./piece { Distance, Perch, Piece, finish }
import ./seating
import ./setup { Rank, Setup }
import ./wardrobe { Form }

pub type Event = popped_off(form: Form, from: Rank) | speared(form: Form, by: Rank)

pub data Entry { at: Distance, event: Event }

pub type Swim {
  pub readonly setup: Setup,
  pub readonly crack: Crack,
  pub readonly swum: Distance = 0,
  pub readonly pieces: List<Piece>,
  pub readonly log: List<Entry> = [],
}
  // Nothing vanishes, and nothing is doubled.
  claim @pieces.map(piece => piece.item) == @setup.items_in_use()
  // Things come off exactly when they're too wide.
  claim every piece in @pieces { piece.obeys_the_ice(@crack, @swum) }

pub fn Swim.new(setup: Setup) -> Swim {
  var pieces = setup.items_in_use().map(item => {
    Piece(item, setup.rank_of(setup.wearer(item) else panic("it's in use")))
  })

  assign_seats(edit pieces)
  for edit piece in pieces {
    if piece.place is :carried(perch) {
      piece.place = :carried(Perch { rank: perch.rank, offset: piece.seat })
    }
  }

  Swim { setup, crack: Crack(setup.seed), pieces }
}

pub fn Swim.is_over(self) -> Bool { @swum == finish }

pub proof fn everything_ends_on_a_narwhal_or_on_the_ice(swim: Swim) {
  require swim.is_over()
  claim every piece in swim.pieces { piece.carrier() is not none or piece.is_stranded() }
}

// What a narwhal has, in the order that it got them.
pub fn Swim.load_of(self, rank: Rank) -> List<Piece> {
  @pieces.filter(piece => piece.carrier() == rank).sorted_by(piece => piece.joined_at)
}

// Goes to any moment of the swim. To go back, it swims again from the start.
pub fn Swim.seek(edit self, to: Distance) {
  if to < @swum { self = Swim(@setup) }
  while @swum < to { @step() }
}

fn Swim.step(edit self) {
  require @swum < finish

  @swum += 1
  logged = @log.size
  for edit piece in @pieces {
    piece.settle()
    if piece.land(@swum) is some(rank) {
      @log.push(Entry { at: @swum, event: :speared(piece.form, rank) })
    }
  }

  // The ice has the last word, so that nothing is ever seen where it doesn't fit.
  for edit piece in @pieces {
    if piece.squeeze(@crack, @swum) is some(rank) {
      @log.push(Entry { at: @swum, event: :popped_off(piece.form, rank) })
    }
  }

  if @log.size > logged { assign_seats(edit @pieces) }
}

fn assign_seats(edit pieces: List<Piece>) {
  seats = pieces.map(piece => seating.seat_for(piece, pieces))
  for index, edit piece in pieces { piece.seat = seats[index] }
}
