// A press that scrolls the page puts something else under the second half of a double click or tap.
// This tells which presses are such second halves, and presses.stet stops them.
import browser
import ../ink/point { Point }

// In pixels.
const reach = 16.0

var spot = Point(0.0, 0.0)

// Whether the latest press is to be ignored, from when it begins until its click.
pub var is_ignored = false

// A tap's click is moved onto the nearest button, so the spot is taken from where the finger lifts.
pub fn mark(client_x: F64, client_y: F64) {
  if not @is_ignored { @spot = on_screen(client_x, client_y) }
}

pub action ignore_for_a_second() {
  restart if running

  await sleep(1s)
}

// A press is judged by where and when it begins.
pub fn judge(event: MouseEvent) {
  @is_ignored = ignore_for_a_second.running and event.button == 0 and is_near_spot(event)
}

fn is_near_spot(event: MouseEvent) -> Bool {
  at = on_screen(event.client_x, event.client_y)
  (at.x - @spot.x).hypot(at.y - @spot.y) <= reach
}

// After a pinch, the screen shows just part of the window, and a scroll may move that part.
fn on_screen(client_x: F64, client_y: F64) -> Point {
  part = window.visual_viewport else return Point(client_x, client_y)
  Point((client_x - part.offset_left) * part.scale, (client_y - part.offset_top) * part.scale)
}
