// A swim through the crack. It uses whole numbers, and no clock or chance of its own.
must not panic

import ./continuity
import ./crack { Crack }
import ./magnet
import ./piece { Distance, Perch, Piece, finish, flight_time }
import ./reactions { Reaction }
import ./seating
import ./setup { Rank, Setup }
import ./wardrobe { Form, Item }

// Things meet as soon as one is speared. Those that set off together take this long to notice.
const mingling_interval = 60

// The magnet takes one thing at a time.
const theft_interval = 330

pub type Event =
  | popped_off(form: Form, from: Rank)
  | speared(form: Form, by: Rank)
  | reacted(reaction: Reaction, on: Rank)
  | stolen(form: Form, from: Rank, by: Rank)

pub data Entry { at: Distance, event: Event }

pub type Swim {
  pub readonly setup: Setup,
  pub readonly crack: Crack,
  pub readonly swum: Distance = 0,
  pub readonly pieces: List<Piece>,
  pub readonly log: List<Entry> = [],
}
  // Nothing vanishes, and nothing is doubled.
  claim items_of(@pieces) == @setup.items_in_use()
  // Things come off exactly when they're too wide.
  claim every piece in @pieces { piece.obeys_the_ice(@crack, @swum) }
  // The one exception is what the magnet takes.
  claim magnet.explains_every_theft(@pieces)
  // The magnet is too slim to come off, so it's still there when that lands.
  claim every piece in @pieces {
    if piece.item == :magnet {
      piece.form is (:magnet | :electromagnet)
        and piece.place is :carried(perch)
        and @setup.wearer(:magnet) == @setup.line[perch.rank]
    }
  }

fn items_of(pieces: [Piece]) -> List<Item> { pieces.map(piece => piece.item) }

pub fn Swim.new(setup: Setup) -> Swim {
  claim result.setup == setup and result.crack == Crack(setup.seed) and result.swum == 0
  claim terminates

  // Each thing sets off as it was in the margin, on the narwhal that it was given to.
  claim every piece in result.pieces {
    piece.place is :carried(perch)
      and setup.wearer(piece.item) == setup.line[perch.rank]
      and piece.form == piece.item.form
      and piece.width == piece.form.width
  }

  var pieces = setup.items_in_use().map(item => {
    Piece(item, setup.rank_of(setup.wearer(item) else panic("it's in use")))
  })

  assign_seats(edit pieces)
  for edit piece in pieces {
    if piece.place is :carried(perch) {
      piece.place = :carried(Perch { rank: perch.rank, offset: piece.seat })
    }
  }

  Swim { setup, crack: Crack(setup.seed), pieces }
}

pub fn Swim.is_over(self) -> Bool { @swum == finish }

pub proof fn everything_ends_on_a_narwhal_or_on_the_ice(swim: Swim) {
  require swim.is_over()
  claim every piece in swim.pieces { piece.place is (:carried(_) | :stranded(_, _)) }
}

// What a narwhal has, in the order that it got them.
pub fn Swim.load_of(self, rank: Rank) -> List<Piece> {
  claim is_permutation(
    result,
    @pieces.filter(it => it.place is :carried(perch) and perch.rank == rank),
  )

  @pieces.filter(piece => piece.carrier() == rank).sorted_by(piece => piece.joined_at)
}

// Goes to any moment of the swim. To go back, it swims again from the start.
pub fn Swim.seek(edit self, to: Distance) {
  claim @swum == to and @setup == old @setup
  claim terminates

  // However much further they swim, a stranded thing stays just as it was left.
  claim if to >= old @swum { continuity.keeps_stranded(old @pieces, @pieces) }

  // However it has been paused and wound, a swim is just as if it had been swum straight through.
  claim if is_straight_swim(old self) { is_straight_swim(self) }

  if to < @swum { self = Swim(@setup) }
  while @swum < to { @step() }
}

pub proof fn a_new_swim_is_straight(setup: Setup) {
  claim if Swim(setup) returns swim { is_straight_swim(swim) }
}

pub proof fn a_setup_has_one_ending(first: Swim, second: Swim) {
  require is_straight_swim(first) and is_straight_swim(second)
  require first.setup == second.setup and first.is_over() and second.is_over()
  claim if straight_swim(first.setup, finish) returns _ { identical(first, second) }
}

pub spec fn is_straight_swim(swim: Swim) -> Bool {
  if straight_swim(swim.setup, swim.swum) returns straight { identical(swim, straight) }
}

// Only the claims call this. It always returns, unless memory runs out.
fn straight_swim(setup: Setup, swum: Distance) -> Swim {
  claim result.swum == swum
  claim terminates
  decreases swum

  if swum == 0 { return Swim(setup) }
  var swim = straight_swim(setup, swum - 1)
  swim.step()
  swim
}

fn Swim.step(edit self) {
  require @swum < finish
  claim @swum == old @swum + 1 and @setup == old @setup and @crack == old @crack
  claim every index, piece in @pieces {
    continuity.moves_lawfully((old @pieces)[index], piece, @swum)
  }

  claim every index, piece in @pieces {
    continuity.is_resized_lawfully((old @pieces)[index], piece, @swum)
  }

  claim continuity.reacts_lawfully(old @pieces, @pieces, @swum)
  claim continuity.keeps_stranded(old @pieces, @pieces)

  now = @swum + 1
  var events = move_pieces(edit @pieces, now)
  spec moved = @pieces
  if now % mingling_interval == 0 or not events.is_empty() { events.append(mingle(edit @pieces)) }
  spec mingled = @pieces
  prove magnet.explains_every_theft(@pieces)
  if now % theft_interval == 0 and now + flight_time <= finish {
    events.append(steal(edit @pieces, now))
  }

  // The ice has the last word, so that nothing is ever seen where it doesn't fit.
  events.append(squeeze(edit @pieces, @crack, now))
  prove every piece in @pieces {
    if piece.item == :magnet { piece.place is :carried(_) }
  }

  prove magnet.explains_every_theft(@pieces)
  if not events.is_empty() { assign_seats(edit @pieces) }
  proof continuity.only_mingling_matters(old @pieces, moved, mingled, @pieces, now)
  @swum = now
  @log.append(events.map(event => Entry { at: now, event }))
}

fn move_pieces(edit pieces: List<Piece>, now: Distance) -> List<Event> {
  claim changes_only_loads(old pieces, pieces)
  claim every piece in pieces { not piece.is_due_to_land(now) }
  claim every index, piece in pieces {
    continuity.moves_lawfully((old pieces)[index], piece, now)
      and continuity.is_resized_lawfully((old pieces)[index], piece, now)
      and piece.form == (old pieces)[index].form
  }

  var events = List<Event>()
  for edit piece in pieces {
    piece.settle()
    if piece.land(now) is some(rank) { events.push(:speared(piece.form, rank)) }
  }

  events
}

fn mingle(edit pieces: List<Piece>) -> List<Event> {
  claim every now: Distance { continuity.reacts_lawfully(old pieces, pieces, now) }
  claim changes_only_loads(old pieces, pieces)
  claim every index, piece in pieces {
    piece.place == (old pieces)[index].place and piece.width == (old pieces)[index].width
  }

  claim every index, was in old pieces {
    if was.form is (:magnet | :electromagnet) {
      pieces[index].form == was.form or pieces[index].form == :electromagnet
    }
  }

  var events = List<Event>()
  for reaction in Reaction.all {
    invariant changes_only_loads(old pieces, pieces)
    invariant every at, piece in pieces {
      piece.place == (old pieces)[at].place and piece.width == (old pieces)[at].width
    }

    index = pieces.find_where(piece => reaction.can_change(piece, pieces)) else continue
    rank = pieces[index].carrier() else panic("only a carried piece reacts")
    pieces[index].change_to(reaction.after)
    events.push(:reacted(reaction, rank))
  }

  events
}

fn steal(edit pieces: List<Piece>, now: Distance) -> List<Event> {
  claim items_of(pieces) == items_of(old pieces)
  claim only_takes_off(old pieces, pieces, now)
  claim if magnet.explains_every_theft(old pieces) { magnet.explains_every_theft(pieces) }

  theft = magnet.next_theft(pieces) else return []
  pieces[theft.index].pull_to(theft.by, now)
  [:stolen(pieces[theft.index].form, theft.from, theft.by)]
}

fn squeeze(edit pieces: List<Piece>, crack: Crack, now: Distance) -> List<Event> {
  proved require every piece in pieces { piece.is_accounted_for(crack, now) }
  claim items_of(pieces) == items_of(old pieces)
  claim every piece in pieces { piece.obeys_the_ice(crack, now) }
  claim only_takes_off(old pieces, pieces, now)
  claim every index, piece in pieces {
    if piece.place is :stolen(_, _, _) { piece == (old pieces)[index] }
  }

  var events = List<Event>()
  for edit piece in pieces {
    if piece.squeeze(crack, now) is some(rank) { events.push(:popped_off(piece.form, rank)) }
  }

  events
}

fn assign_seats(edit pieces: List<Piece>) {
  claim items_of(pieces) == items_of(old pieces)
  claim every index, piece in pieces { piece == Piece { ..(old pieces)[index], seat: piece.seat } }

  seats = pieces.map(piece => seating.seat_for(piece, pieces))
  for index, edit piece in pieces { piece.seat = seats[index] }
}

// The items are the same, and any that isn't on a narwhal afterward is just as it was.
spec fn changes_only_loads(before: [Piece], after: [Piece]) -> Bool {
  items_of(after) == items_of(before)
    and every index, piece in after { piece.place is :carried(_) or piece == before[index] }
}

// Each piece is just as it was, except that it may now have left its perch.
spec fn only_takes_off(before: [Piece], after: [Piece], now: Distance) -> Bool {
  after.size == before.size and every index, piece in after {
    piece == before[index]
      or (before[index].place is :carried(perch)
        and continuity.perch_at(piece, now) == perch
        and piece == Piece { ..before[index], place: piece.place })
  }
}
