// The faces that the narwhals pull, and the noises that things make. Both follow from the swim's
// log, so they're right however the swim has been wound.
import ../rules/reactions { Reaction }
import ../rules/setup { Rank }
import ../rules/swim { Event, Swim }
import ./point { Point }
import ./staging

const noise_time = 100
const fright_time = 80

pub type Mood = calm | startled | smug | glum

// `number` is the event's place in the log.
pub data Noise { key number: Int, word: Text, at: Point, opacity: F64 }

pub fn mood_of(rank: Rank, swim: Swim) -> Mood {
  is_frightened =
    swim.log.any(entry => swim.swum - entry.at < fright_time and alarms(entry.event, rank))
  load = swim.load_of(rank)
  if is_frightened and not swim.is_over() { return :startled }
  if load.count(piece => piece.arrived_during_swim()) >= 2 { return :smug }
  if load.is_empty() and swim.log.any(entry => alarms(entry.event, rank)) { :glum } else { :calm }
}

fn alarms(event: Event, rank: Rank) -> Bool {
  event is (:popped_off(_, victim) | :stolen(_, victim, _) | :reacted(_, victim)) and victim == rank
}

pub fn noises(swim: Swim) -> List<Noise> {
  var heard = List<Noise>(), sources = List<Point>()
  for number, entry in reverse swim.log {
    age = F64(swim.swum - entry.at) / F64(noise_time)
    if age >= 1.0 or swim.is_over() { break }

    // A later noise drowns out an earlier one from the same place.
    (word, source) = noise_of(entry.event)
    if sources.has(source) { continue }
    sources.push(source)
    at = Point(source.x, source.y * (1.0 + 0.25 * age))
    heard.push(Noise { number, word, at, opacity: min(3.0 * (1.0 - age), 1.0) })
  }

  heard
}

fn noise_of(event: Event) -> (Text, Point) {
  match event {
    :popped_off(_, from) => ("pop!", staging.forehead(from) + Point(-20.0, -100.0))
    :speared(_, by) => ("shunk", staging.forehead(by) + Point(100.0, 84.0))
    :stolen(_, _, by) => ("yoink!", staging.forehead(by) + Point(80.0, -80.0))
    :reacted(reaction, on) => (word_for(reaction), staging.forehead(on) + Point(10.0, 122.0))
  }
}

table word_for(reaction: Reaction) -> Str {
  :inflation         => "FWOOMP"
  :popping           => "pop-pop-pop"
  :fever             => "tink!"
  :fury              => "GRRR"
  :frizz             => "BZZZT"
  :charging          => "HUMMM"
  :shelter           => "FWUMP"
  :review or :dyeing => "splat"
  :nibbling          => "crunch"
  :conjuring         => "ta-da!"
}
