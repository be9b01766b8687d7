// People have shared links, which have to go on giving the results that they gave. The answers here
// were recorded from the first version of the page. If one of these tests fails, a change has
// broken old links: mend the change, or give the new rules a new kind of link. Don't record new
// answers.
import crc
import ./code
import ./crack { Crack }
import ./piece { Piece }
import ./samples { finished, scattered }
import ./swim { Event, Swim }

// Each has a link's code, and its outcome. app.tests opens them on the page too.
pub const shared_links: List<(Text, List<Text>)> = [
  (
    "1-edabc-ed___a__a_d__b__",
    [
      "Edmund nothing on",
      "Dot nothing on",
      "Agnes electromagnet, battery, Viking helmet",
      "Bjorn umbrella",
      "Clive sombrero, life ring",
      "On the ice: nothing.",
    ],
  ),
  (
    "2718-dceab-_c__edbe_bacecea",
    [
      "Dot nothing on",
      "Clive corn cob, umbrella",
      "Edmund rubber glove",
      "Agnes battery, carrot",
      "Bjorn boiled thermometer, black tutu, Viking helmet, reviewed proposal, life ring, squid",
      "On the ice: hot kettle.",
    ],
  ),
  (
    "9999-cadbe-baeeecdeaaddedec",
    [
      "Clive carrot",
      "Agnes electromagnet, expensive thermometer, battery, Viking helmet",
      "Dot umbrella",
      "Bjorn nothing on",
      "Edmund popcorn, hot kettle, life ring",
      "On the ice: sombrero, top hat, wig, black tutu, inflated glove, furious squid, reviewed proposal.",
    ],
  ),
  // The same outfits, in the tightest crack that there is and then in the roomiest.
  (
    "4025-abcde-_a_aba________b_",
    [
      "Agnes nothing on",
      "Bjorn nothing on",
      "Clive nothing on",
      "Dot wig",
      "Edmund tutu, Viking helmet, grant proposal, life ring",
      "On the ice: nothing.",
    ],
  ),
  (
    "7321-abcde-_a_aba________b_",
    [
      "Agnes nothing on",
      "Bjorn wig",
      "Clive nothing on",
      "Dot grant proposal",
      "Edmund tutu, Viking helmet, life ring",
      "On the ice: nothing.",
    ],
  ),
]

fn followed(link: Str) -> Swim {
  finished(code.decode(link) else panic("the link was refused"))
}

// Each narwhal's load, from the leader back, and then what's on the ice.
fn outcome(swim: Swim) -> List<Text> {
  List.filled_by(
    5,
    rank => "{swim.setup.line[rank].label} {listed(swim.load_of(rank), "nothing on")}",
  ) + ["On the ice: {listed(swim.pieces.filter(piece => piece.is_stranded()), "nothing")}."]
}

fn listed(pieces: [Piece], if_empty: Str) -> Text {
  if pieces.is_empty() { if_empty } else { pieces.map(piece => piece.form.label).join(", ") }
}

fn told(event: Event) -> Text {
  match event {
    :popped_off(form, from) => "{form.name} off {from}"
    :speared(form, by) => "{form.name} onto {by}"
    :reacted(reaction, on) => "{reaction.after.name} on {on}"
    :stolen(form, from, by) => "{form.name} from {from} to {by}"
  }
}

test "a shared link has the result that it had" {
  (link, recorded) = each(shared_links)
  expect outcome(followed(link)) == recorded
}

test "all 9999 cracks have the walls that they had" {
  set_time_limit(120s)
  var checksum: u32 = 0
  for seed in 1..=9999 {
    for corner in Crack(seed).corners {
      checksum = crc.crc32(checksum, "{corner.x} {corner.north} {corner.south};")
    }
  }

  expect checksum == 2588902918
}

test "a link into each of the 9999 cracks has the events, the timing and the result that it had" {
  set_time_limit(300s)
  var checksum: u32 = 0
  for seed in 1..=9999 {
    link = code.encode(scattered(seed, 1 + seed % 16))
    swim = followed(link)
    story = swim.log.map(entry => "{entry.at} {told(entry.event)}")
    widths = swim.pieces.map(piece => "{piece.width}")
    checksum = crc.crc32(checksum, "{link};{(story + outcome(swim) + widths).join(";")}")
  }

  expect checksum == 3078603420
}
