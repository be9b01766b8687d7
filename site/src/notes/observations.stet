// The scientist's running commentary on a swim.
import ../rules/reactions { Reaction }
import ../rules/setup { Narwhal, last_rank }
import ../rules/swim { Entry, Event }
import ../rules/wardrobe { Form }

// `number` is the event's place in the log.
pub data Observation { key number: Int, fact: Text, excuse: Text? }

// An excuse is only given once in a swim, except that a stranding always needs one.
pub fn of(log: [Entry], line: [Narwhal]) -> List<Observation> {
  var notes = List<Observation>()
  for number, entry in log {
    (fact, excuse) = describe(entry.event, line) else continue
    needs_excuse = is_stranding(entry.event) or notes.all(note => note.excuse != excuse)
    notes.push(Observation { number, fact, excuse: if needs_excuse { excuse } else { none } })
  }

  notes
}

// There's no tusk behind the last narwhal.
fn is_stranding(event: Event) -> Bool { event is :popped_off(_, from) and from == last_rank }

const excuses_for_litter: List<Text> = [
  "Storing it for the winter.",
  "Marking territory.",
  "A gift. For me?",
  "An early form of curling.",
  "Seed dispersal, presumably.",
]

fn describe(event: Event, line: [Narwhal]) -> (Text, Text)? {
  match event {
    :popped_off(form, from) if is_stranding(event) => (
      "{line[from].label} leaves the {form.label} on the ice.",
      excuses_for_litter[Int(form) % excuses_for_litter.size],
    )
    :popped_off(form, from) => (
      "{line[from].label} passes the {form.label} to {line[from + 1].label}.",
      excuse_for_passing(form),
    )
    :stolen(form, from, by) => (
      "{line[by].label} takes the {form.label} from {line[from].label}.",
      excuse_for_stealing(form),
    )
    :reacted(reaction, on) => ("On {line[on].label}, {account_of(reaction)}.", excuse_for(reaction))
    :speared(_, _) => none
  }
}

table excuse_for_passing(form: Form) -> Str {
  :sombrero          => "The spring molt, right on time."
  :helmet            => "Antlers are shed yearly, as in deer."
  :top_hat           => "A formal greeting."
  :hat_with_hare     => "The young are raised communally."
  :wig               => "Mutual grooming, by mail."
  :frizzed_wig       => "News travels fast in a pod."
  :tutu              => "The understudy gets a turn."
  :black_tutu        => "Act three."
  :life_ring         => "Altruism!"
  :kettle            => "Sharing body heat."
  :inflated_glove    => "A high five. Well documented."
  :popcorn           => "Feeding the audience."
  :squid             => "Sharing the catch."
  :furious_squid     => "Delegating."
  :open_umbrella     => "Rain is expected further back."
  :proposal          => "Seeking a coauthor."
  :reviewed_proposal => "Revise and resubmit."
  else               => "Good manners."
}

table excuse_for_stealing(form: Form) -> Str {
  :helmet             => "Pillaging is traditional in these waters."
  :battery            => "Taking charge."
  :boiled_thermometer => "Scavenging."
  else                => "Animal magnetism."
}

pub table account_of(reaction: Reaction) -> Str {
  :inflation => "the kettle inflates the glove"
  :popping   => "the kettle pops the corn"
  :fever     => "the kettle boils the thermometer"
  :fury      => "the kettle enrages the squid"
  :frizz     => "the battery frizzes the wig"
  :charging  => "the battery boosts the magnet"
  :shelter   => "the squid opens the umbrella"
  :review    => "the squid inks the proposal"
  :dyeing    => "the squid dyes the tutu"
  :nibbling  => "the hare nibbles the carrot"
  :conjuring => "the carrot lures out a hare"
}

table excuse_for(reaction: Reaction) -> Str {
  :inflation => "A throat sac, as in frogs."
  :popping   => "The tusk is in bloom."
  :fever     => "Warm-blooded: confirmed."
  :fury      => "It was like that when we found it."
  :frizz     => "The winter coat is coming in."
  :charging  => "Charisma."
  :shelter   => "They dislike getting wet."
  :review    => "Kinder than Reviewer 2."
  :dyeing    => "Adult plumage."
  :nibbling  => "A complete food chain!"
  :conjuring => "A harmless parasite."
}
