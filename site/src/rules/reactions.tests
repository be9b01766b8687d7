import ./samples { dressed, finished }
import ./swim { Swim }

fn item_of(form: Form) -> Item {
  Item.all.first_where(item => item.form == form) else panic("no item begins in that form")
}

test "each reaction happens on one narwhal, and not between two" {
  reaction = each(Reaction.all)
  var together = Swim(dressed([(reaction.cause, :dot), (item_of(reaction.before), :dot)]))
  var apart = Swim(dressed([(reaction.cause, :dot), (item_of(reaction.before), :agnes)]))
  expect together.pieces.all(piece => piece.form == piece.item.form)
  together.seek(130)
  apart.seek(130)
  expect together.pieces.any(piece => piece.form == reaction.after)
  expect apart.pieces.all(piece => piece.form == piece.item.form)
}

test "a kettle that's handed back inflates a glove, which pops off in its turn" {
  swim = finished(dressed([(:kettle, :agnes), (:glove, :bjorn)]))
  events = swim.log.map(entry => entry.event)
  expect events[..3] == [:popped_off(:kettle, 0), :speared(:kettle, 1), :reacted(:inflation, 1)]
  expect events.has(:popped_off(:inflated_glove, 1))
}

test "a glove swells a centimeter at a time" {
  var swim = Swim(dressed([(:kettle, :edmund), (:glove, :edmund)]))
  swim.seek(70)
  expect swim.pieces[1].width == 58
  swim.seek(300)
  expect swim.pieces[1].width == 136
}
