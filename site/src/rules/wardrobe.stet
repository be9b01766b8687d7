// The things that a narwhal can be given. Every length in the rules is in whole centimeters.

pub const widest = 160

// How far a thing reaches across the crack.
pub type Width = Int where 1 <= it <= widest

// What an item looks like at the moment. A reaction turns one form into another.
pub table Form       | label: Str              | width: Width {
  sombrero           | "sombrero"              | 150
  helmet             | "Viking helmet"         | 112
  top_hat            | "top hat"               | 96
  wig                | "wig"                   | 82
  tutu               | "tutu"                  | 124
  life_ring          | "life ring"             | 100
  kettle             | "hot kettle"            | 88
  glove              | "rubber glove"          | 48
  magnet             | "magnet"                | 54
  thermometer        | "expensive thermometer" | 62
  battery            | "battery"               | 46
  corn               | "corn cob"              | 58
  squid              | "squid"                 | 90
  umbrella           | "umbrella"              | 22
  proposal           | "grant proposal"        | 84
  carrot             | "carrot"                | 60
  inflated_glove     | "inflated glove"        | 136
  popcorn            | "popcorn"               | 108
  boiled_thermometer | "boiled thermometer"    | 62
  furious_squid      | "furious squid"         | 126
  frizzed_wig        | "electrified wig"       | 140
  electromagnet      | "electromagnet"         | 60
  open_umbrella      | "open umbrella"         | 156
  reviewed_proposal  | "reviewed proposal"     | 84
  black_tutu         | "black tutu"            | 124
  hat_with_hare      | "hat with hare"         | 96
  nibbled_carrot     | "nibbled carrot"        | 60
}

pub type Spot = head | waist | tusk

// There's one of each item. Those on one narwhal are put on in this order, so hats go on first.
pub table Item | form: Form   | spot: Spot | is_steel: Bool | hint: Str {
  sombrero     | :sombrero    | :head      | false          | "Has never fitted through anything."
  helmet       | :helmet      | :head      | true           | "Steel. Brings the horn count to three."
  top_hat      | :top_hat     | :head      | false          | "Something in it is hungry."
  wig          | :wig         | :head      | false          | "Prone to static."
  tutu         | :tutu        | :waist     | false          | "Stains easily."
  life_ring    | :life_ring   | :waist     | false          | "Required by the ethics board."
  kettle       | :kettle      | :tusk      | false          | "Copper. Heats whatever it meets."
  glove        | :glove       | :tusk      | false          | "Keep away from steam."
  magnet       | :magnet      | :tusk      | false          | "Steals steel from the neighbors."
  thermometer  | :thermometer | :tusk      | true           | "Steel case. Most of our budget."
  battery      | :battery     | :tusk      | true           | "Steel case. Fully charged."
  corn         | :corn        | :tusk      | false          | "Lunch. Store somewhere cool."
  squid        | :squid       | :tusk      | false          | "Leaks ink. Dislikes hot water."
  umbrella     | :umbrella    | :tusk      | false          | "Opens when squirted."
  proposal     | :proposal    | :tusk      | false          | "Needs a reviewer with plenty of ink."
  carrot       | :carrot      | :tusk      | false          | "Bait, but for what?"
}
