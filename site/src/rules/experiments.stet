// The six experiments that the scientist has set.
import ./goals { Goal }
import ./setup { Narwhal, Seed }
import ./wardrobe { Item }

// Links and saved stamps go by the number. `most_each` is how many things a narwhal may start with.
pub table Experiment | number: Int | title: Str       | seed: Seed | most_each: Size {
  lunch              | 1           | "Lunch"          | 153        | 1
  no_trace           | 2           | "Leave no trace" | 153        | 1
  peer_review        | 3           | "Peer review"    | 7          | 1
  budget             | 4           | "The budget"     | 42         | 1
  magic_show         | 5           | "Magic show"     | 88         | 1
  fair_shares        | 6           | "Fair shares"    | 512        | 2
}

pub fn Experiment.kit(self) -> List<Item> {
  match self {
    :lunch => [:kettle, :corn]
    :no_trace => [:kettle, :glove, :sombrero]
    :peer_review => [:squid, :proposal, :umbrella, :tutu]
    :budget => [:magnet, :thermometer, :kettle, :battery]
    :magic_show => [:top_hat, :carrot, :wig, :battery, :magnet]
    :fair_shares => [:helmet, :kettle, :corn, :magnet, :battery, :thermometer]
  }
}

// The thing that has been signed for, and its signer.
pub fn Experiment.signed(self) -> (Item, Narwhal)? {
  match self {
    :lunch => none
    :no_trace => (:glove, :agnes)
    :peer_review => (:proposal, :edmund)
    :budget => (:thermometer, :dot)
    :magic_show => (:top_hat, :edmund)
    :fair_shares => (:corn, :edmund)
  }
}

pub fn Experiment.goals(self) -> List<Goal> {
  match self {
    :lunch => [:on(:popcorn, :edmund)]
    :no_trace => [:anywhere(:inflated_glove), :nothing_stranded]
    :peer_review => [:on(:reviewed_proposal, :bjorn), :stranded(:open_umbrella), :anywhere(:tutu)]
    :budget => [:anywhere(:electromagnet), :on(:boiled_thermometer, :agnes)]
    :magic_show => [
      :on(:hat_with_hare, :clive), :on(:frizzed_wig, :clive), :anywhere(:electromagnet),
    ]
    :fair_shares => [:anywhere(:boiled_thermometer), :nothing_stranded, :nobody_bare]
  }
}
