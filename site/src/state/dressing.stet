// The item in the person's hand. It gets there by a drag, or by a click, a tap or a key.
import extra/sortable/dragging
import ../rules/setup { Narwhal }
import ../rules/wardrobe { Item }
import ./aiming
import ./changes
import ./playback
import ./trial

pub var held: Item? = none

// The narwhal that would get a dragged item if it were dropped now.
pub var target: Narwhal? = none

pub live drag =
  dragging.drag<Item>(on.lift: lift(value), on.follow: aim(), on.drop: drop(), on.cancel: let_go())

pub fn begin_drag(item: Item, event: PointerEvent) {
  if @drag.begin(item, event.handle) {
    aiming.begin(dragging.Point { x: event.client_x, y: event.client_y })
  }
}

// Choosing the item that's already in hand puts it down.
pub fn choose(item: Item) {
  if @held == item { let_go() } else { pick_up(item) }
}

// With none, the item goes back to the margin.
pub fn hand_to(wearer: Narwhal?) {
  item = @held else return
  changes.give(item, wearer)
  let_go()
}

pub fn let_go() {
  @held = none
  @target = none
}

task let_go_when_they_leave {
  run while not trial.is_at_start

  @drag.stop()
  let_go()
}

// Undo may return to an experiment whose margin doesn't offer what's in hand.
task let_go_outside_the_kit {
  run while @held is some(item) and trial.experiment is some(open) and not open.kit().has(item)

  let_go()
}

// Narwhals are only dressed at the wide end.
fn pick_up(item: Item) {
  playback.wind_to(0)
  @held = item
}

// Calling the narwhals back may move the picture.
action lift(item: Item) {
  restart if running

  pick_up(item)
  await aiming.allow_for_redraw()
  aim()
}

task follow_scrolling {
  run while @drag.is_lifted

  loop {
    await Window.wait_for(["scroll"])
    aim()
  }
}

fn drop() {
  aim()
  hand_to(@target)
}

// A slow tap or an unsteady click lifts the item too, and mustn't change who has it.
fn aim() {
  @target = if @held is some(item) and aiming.has_stayed_put(@drag.pointer) {
    trial.setup.wearer(item)
  } else {
    aiming.narwhal_under(@drag.pointer)
  }
}
