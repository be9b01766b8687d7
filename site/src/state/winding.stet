// Winding the swim on the map. The browser moves a slider as soon as a finger lands on it, even one
// that's about to scroll. So the slider is only obeyed for the mouse and the keys, and a finger or
// a pen is followed here.
import ../ink/chart
import ../ink/point { Point }
import ../rules/piece { Distance }
import ./playback
import ./presses { wobble }
import ./trial

// `along` and `across` are how far it is from where it landed. Once it has begun to slide along the
// map, it winds the swim wherever it goes.
data Finger {
  id: Int,
  landing: Point,
  along: F64 = 0.0,
  across: F64 = 0.0,
  is_sliding: Bool = false,
}

fn Finger.move_to(edit self, event: PointerEvent) {
  @along = (event.client_x - @landing.x).abs()
  @across = (event.client_y - @landing.y).abs()
  if @along > max(@across, wobble) { @is_sliding = true }
}

fn Finger.is_tapping(self) -> Bool { not @is_sliding and max(@along, @across) <= wobble }

var finger: Finger? = none

// A touch outlasts the finger above, which is forgotten as soon as it scrolls.
var is_touched = false

pub fn begin_touch() { @is_touched = true }

pub fn end_touch() { @is_touched = false }

pub fn obey_slider(distance: Distance) {
  if not @is_touched { playback.wind_to(distance) }
}

pub fn press(event: PointerEvent) {
  if event.touch or event.pen { land_finger(event) } else { press_mouse(event) }
}

// The browser ignores a press on the thumb, even one that a new crack is about to move away.
fn press_mouse(event: PointerEvent) {
  forget_finger()
  if event.button != 0 { return }
  seed = trial.setup.seed
  presses.enter_number()
  if trial.setup.seed != seed { wind_under(event) }
}

fn land_finger(event: PointerEvent) {
  @finger = Finger { id: event.id, landing: Point(event.client_x, event.client_y) }
}

pub fn move_finger(event: PointerEvent) {
  if edit @finger is some(finger) and finger.id == event.id {
    finger.move_to(event)
    if finger.is_sliding { wind_under(event) }
  }
}

pub fn lift_finger(event: PointerEvent) {
  move_finger(event)
  if @finger is some(finger) and finger.id == event.id {
    if finger.is_tapping() { wind_under(event) }
    forget_finger()
  }
}

pub fn forget_finger() { @finger = none }

fn wind_under(event: PointerEvent) { playback.wind_to(chart.distance_at(event.x / event.width)) }
