// A press that scrolls the page puts something else under the second half of a double click or tap.
// This stops such a press before any control hears of it.
import browser
import ../ink/point { Point }

// In pixels.
const reach = 16.0

var spot = Point(0.0, 0.0)
var is_ignoring = false

// A tap's click is moved onto the nearest button, so the spot is taken from where the finger lifts.
pub fn mark(client_x: F64, client_y: F64) {
  if not @is_ignoring { @spot = on_screen(client_x, client_y) }
}

pub action ignore_for_a_second() {
  restart if running

  await sleep(1s)
}

task stop_ignored_presses {
  window.on_pointerdown(event => begin(event), capture: true)
  window.on_mousedown(event => stop_if_ignored(event), capture: true)
  window.on_click(event => stop_if_ignored(event), capture: true)
}

fn begin(event: MouseEvent) {
  @is_ignoring = ignore_for_a_second.running and event.button == 0 and is_near_spot(event)
  if @is_ignoring { swallow(event) }
}

// A key's click has a count of 0.
fn stop_if_ignored(event: MouseEvent) {
  if @is_ignoring and event.detail > 0 { swallow(event) }
}

fn swallow(event: Event) {
  event.prevent_default()
  event.stop_immediate_propagation()
}

fn is_near_spot(event: MouseEvent) -> Bool {
  at = on_screen(event.client_x, event.client_y)
  (at.x - @spot.x).hypot(at.y - @spot.y) <= reach
}

// After a pinch, the screen shows just part of the window, and a scroll may move that part.
fn on_screen(client_x: F64, client_y: F64) -> Point {
  part = window.visual_viewport else return Point(client_x, client_y)
  Point((client_x - part.offset_left) * part.scale, (client_y - part.offset_top) * part.scale)
}
