import ../ink/lettering
import ../rules/samples { dressed, finished }

test "a thing that's passed all the way down is noted once, and again if it's stranded" {
  swim = finished(dressed([(:sombrero, :clive), (:magnet, :agnes), (:thermometer, :bjorn)]))
  expect of(swim.log, swim.setup.line).map(note => note.fact) == [
    "Agnes takes the expensive thermometer from Bjorn.",
    "Clive passes the sombrero to Dot.",
    "Edmund leaves the sombrero on the ice.",
  ]
}

test "the scientist has the letters for every note" {
  var events: List<Event> = Reaction.all.map(reaction => Event.reacted(reaction, 0))
  for form in Form.all {
    events.extend([:popped_off(form, 1), :popped_off(form, 4), :stolen(form, 2, 3)])
  }

  for event in events {
    expect describe(event, Narwhal.all) is some((fact, excuse))
      and lettering.can_write(fact + excuse)
  }
}
