// One item on its way through the crack. The line swims a centimeter at each step, so the distance
// that it has swum is also the clock.
import ./crack { Crack }
import ./setup { Rank, last_rank }
import ./wardrobe { Form, Item, Width }

pub const tusk_length = 136
pub const spacing = 252
const leader_start = 1138
const rearmost_offset = -64

pub const flight_time = 70

// By now the last waist has left the crack, and whatever came off it has landed.
pub const finish =
  crack.mouth - (leader_start - spacing * last_rank + rearmost_offset) + flight_time

// Spearing crumples a thing to this percentage of its width. The last narwhal has nobody at its
// heels, and takes the time to pack things properly, which is how it ends up as the kebab.
const crumpled_percent = 92
const packed_percent = 54
const least_crumpled_width = 60

type Percent = Int where 0 <= it <= 100
pub type Distance = Int where 0 <= it <= finish

// How far something is ahead of a narwhal's forehead.
pub type Offset = Int where rearmost_offset <= it <= tusk_length

pub data Perch { rank: Rank, offset: Offset }

// Where the perch is along the crack.
pub fn Perch.x(self, swum: Distance) -> Int { leader_start - spacing * @rank + @offset + swum }

// `at` is when the piece left the perch.
pub type Place =
  | carried(Perch)
  | popped(from: Perch, at: Distance, to: Rank)
  | stolen(from: Perch, at: Distance, to: Rank)
  | stranded(from: Perch, at: Distance)

pub data Piece {
  key item: Item,
  form: Form,
  width: Width,
  // The width that it's swelling to.
  full_width: Width,
  place: Place,
  // The offset that it's sliding to.
  seat: Offset = 0,
  // When it joined the narwhal that has it, which orders the things on a tusk.
  joined_at: Distance = 0,
  is_crumpled: Bool = false,
} where width <= full_width <= form.width

pub fn Piece.new(item: Item, rank: Rank) -> Piece {
  Piece {
    item,
    form: item.form,
    width: item.form.width,
    full_width: item.form.width,
    place: :carried(Perch { rank, offset: 0 }),
  }
}

pub fn Piece.carrier(self) -> Rank? {
  if @place is :carried(perch) { perch.rank } else { none }
}

pub fn Piece.is_stranded(self) -> Bool { @place is :stranded(_, _) }

// It was speared on the way, and wasn't simply worn from the start.
pub fn Piece.arrived_during_swim(self) -> Bool { @joined_at > 0 }

// The brief's rule about fitting, in both directions.
pub fn Piece.obeys_the_ice(self, crack: Crack, swum: Distance) -> Bool {
  match @place {
    // Whatever is still on a narwhal fits.
    :carried(perch) => @width <= crack.room_at(perch.x(swum))
    // Whatever has come off didn't fit, and is on its way to the next tusk.
    :popped(from, at, to) =>
      @width > crack.room_at(from.x(at)) and to == from.rank + 1 and at <= swum < at + flight_time
    // What's stolen may well have fitted. Swim claims that there's a magnet to blame.
    :stolen(_, at, _) => @item.is_steel and at <= swum < at + flight_time <= finish
    // It's only left on the ice if there's no next tusk.
    :stranded(from, at) =>
      @width > crack.room_at(from.x(at)) and from.rank == last_rank and at <= swum
  }
}

// The same, in the middle of a step, before the ice has had its turn at what's being carried.
pub fn Piece.is_accounted_for(self, crack: Crack, swum: Distance) -> Bool {
  @place is :carried(_) or @obeys_the_ice(crack, swum)
}

// Takes the piece off if it's too wide for where it is, and says who lost it.
pub fn Piece.squeeze(edit self, crack: Crack, swum: Distance) -> Rank? {
  claim if old @place is :carried(perch) and @width > crack.room_at(perch.x(swum)) {
    @place is (:popped(from, at, _) | :stranded(from, at)) and from == perch and at == swum
  } else {
    @place == old @place
  }

  claim self == Piece { ..old self, place: @place }

  :carried(perch) = @place else return none
  if @width <= crack.room_at(perch.x(swum)) { return none }
  @place = if perch.rank == last_rank {
    :stranded(perch, swum)
  } else {
    :popped(perch, swum, perch.rank + 1)
  }

  perch.rank
}

pub fn Piece.pull_to(edit self, thief: Rank, swum: Distance) {
  if @place is :carried(perch) { @place = :stolen(perch, swum, thief) }
}

pub spec fn Piece.is_due_to_land(self, swum: Distance) -> Bool {
  @place is (:popped(_, at, _) | :stolen(_, at, _)) and at + flight_time <= swum
}

// Puts the piece on the tip of a tusk if its flight is over, and says whose.
pub fn Piece.land(edit self, swum: Distance) -> Rank? {
  claim if old @place is :popped(_, at, to) and swum >= at + flight_time { @carrier() == to }

  (:popped(_, at, to) | :stolen(_, at, to)) = @place else return none
  if swum < at + flight_time { return none }
  if @place is :popped(_, _, _) {
    @crumple(if to == last_rank { packed_percent } else { crumpled_percent })
  }

  @place = :carried(Perch { rank: to, offset: tusk_length })
  @joined_at = swum
  to
}

fn Piece.crumple(edit self, percent: Percent) {
  @width = crumpled(@width, percent)
  @full_width = crumpled(@full_width, percent)
  @is_crumpled = @full_width < @form.width
}

fn crumpled(width: Width, percent: Percent) -> Width {
  min(width, max(width * percent / 100, least_crumpled_width))
}

// A crumpled piece stays just as crumpled in its new form.
pub fn Piece.change_to(edit self, form: Form) {
  require form.width >= @form.width

  self = Piece { ..self, form, full_width: @full_width * form.width / @form.width }
}

// Swells and slides by a centimeter. A speared piece slides back as fast as the narwhal swims, so
// the tusk seems to run through it.
pub fn Piece.settle(edit self) {
  :carried(perch) = @place else return
  @width = min(@width + 1, @full_width)
  offset = @seat.clamp(perch.offset - 1, perch.offset + 1)
  @place = :carried(Perch { rank: perch.rank, offset })
}
