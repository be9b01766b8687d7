// The item in the person's hand. It gets there by a drag, or by a click, a tap or a key.
import page
import extra/sortable/dragging
import ../rules/setup { Narwhal }
import ../rules/wardrobe { Item }
import ./changes
import ./playback
import ./presses { wobble }
import ./trial

pub var held: Item? = none
var pressed_at = dragging.Point { x: 0.0, y: 0.0 }

// Where the top of the picture would be if the page hadn't been scrolled since the press.
var unscrolled_top = 0.0

// The narwhal that would get a dragged item if it were dropped now.
pub var target: Narwhal? = none

pub live drag =
  dragging.drag<Item>(on.lift: lift(value), on.follow: aim(), on.drop: drop(), on.cancel: let_go())

pub fn begin_drag(item: Item, event: PointerEvent) {
  if @drag.begin(item, event.handle) {
    @pressed_at = dragging.Point { x: event.client_x, y: event.client_y }
    @unscrolled_top = picture_top()
  }
}

// Choosing the item that's already in hand puts it down.
pub fn choose(item: Item) {
  if @held == item { let_go() } else { pick_up(item) }
}

// With none, the item goes back to the margin.
pub fn hand_to(wearer: Narwhal?) {
  item = @held else return
  changes.give(item, wearer)
  let_go()
}

pub fn let_go() {
  @held = none
  @target = none
}

task let_go_when_they_leave {
  run while not trial.is_at_start

  @drag.stop()
  let_go()
}

// Undo may return to an experiment whose margin doesn't offer what's in hand.
task let_go_outside_the_kit {
  run while @held is some(item) and trial.experiment is some(open) and not open.kit().has(item)

  let_go()
}

// Narwhals are only dressed at the wide end.
fn pick_up(item: Item) {
  playback.wind_to(0)
  @held = item
}

// Calling the narwhals back may move the picture, which isn't a scroll.
action lift(item: Item) {
  restart if running

  top = picture_top()
  pick_up(item)
  await next_draw()
  @unscrolled_top += picture_top() - top
  aim()
}

task follow_scrolling {
  run while @drag.is_lifted

  loop {
    await Window.wait_for(["scroll"])
    aim()
  }
}

fn drop() {
  aim()
  hand_to(@target)
}

fn aim() {
  @target = Narwhal.all.first_where(narwhal => is_over("#lane-{narwhal.name}"))

  // On a narrow screen, the margin may be covering a lane.
  if is_over("#margin") { @target = none }

  // A slow tap or an unsteady click lifts the item too, and mustn't change who has it.
  strayed = (@drag.pointer.x - @pressed_at.x).hypot(@drag.pointer.y - @pressed_at.y)
  is_scrolled_onto = @target is not none and (picture_top() - @unscrolled_top).abs() > wobble
  if strayed <= wobble and not is_scrolled_onto and @held is some(item) {
    @target = trial.setup.wearer(item)
  }
}

fn picture_top() -> F64 {
  page.rect("#picture")?.y else panic("the picture is always drawn")
}

fn is_over(selector: Str) -> Bool {
  pointer = page.Rect { x: @drag.pointer.x, y: @drag.pointer.y, width: 1.0, height: 1.0 }
  page.rect(selector) is some(box) and box.overlaps(pointer)
}
