import ../ink/lettering
import ../rules/samples { dressed, finished, scattered }
import ../rules/swim { Swim }

fn notes_on(swim: Swim) -> List<(Text, Text?)> {
  of(swim.log, swim.setup.line).map(note => (note.fact, note.excuse))
}

test "a thing that's passed all the way down is noted each time, and its passing is excused once" {
  swim = finished(dressed([(:sombrero, :clive), (:magnet, :agnes), (:thermometer, :bjorn)]))
  expect notes_on(swim) == [
    ("Agnes takes the expensive thermometer from Bjorn.", "Animal magnetism."),
    ("Clive passes the sombrero to Dot.", "The spring molt, right on time."),
    ("Dot passes the sombrero to Edmund.", none),
    ("Edmund leaves the sombrero on the ice.", "Storing it for the winter."),
  ]
}

test "a stranding has its excuse, even one that has been given already" {
  expect notes_on(finished(dressed([(:sombrero, :edmund), (:life_ring, :edmund)]))) == [
    ("Edmund leaves the sombrero on the ice.", "Storing it for the winter."),
    ("Edmund leaves the life ring on the ice.", "Storing it for the winter."),
  ]
}

test "a reader of the notes can follow each thing from its wearer to where it ends" {
  for seed in 1..=300 {
    swim = finished(scattered(seed, 1 + seed % 16))
    for piece in swim.pieces {
      var holder = Text(swim.setup.wearer(piece.item)?.label else "nobody")
      for (fact, _) in notes_on(swim) {
        if [piece.item.form, piece.form].any(form => fact.contains("the {form.label} "))
            and read_move(fact) is some((from, to)) {
          expect from == holder
          holder = to
        }
      }

      expect holder == (piece.carrier().map(rank => swim.setup.line[rank].label) else "ice")
    }
  }
}

// Who a note says had the thing, and who has it now.
fn read_move(fact: Str) -> (Text, Text)? {
  words = fact.replace(".", "").words().list().map(word => Text(word))
  match words[1] {
    "passes" | "leaves" => (words[0], words[words.size - 1])
    "takes" => (words[words.size - 1], words[0])
    else => none
  }
}

test "the scientist has the letters for every note" {
  var events: List<Event> = Reaction.all.map(reaction => Event.reacted(reaction, 0))
  for form in Form.all {
    events.extend([:popped_off(form, 1), :popped_off(form, 4), :stolen(form, 2, 3)])
  }

  for event in events {
    expect describe(event, Narwhal.all) is some((fact, excuse))
      and lettering.can_write(fact + excuse)
  }
}
