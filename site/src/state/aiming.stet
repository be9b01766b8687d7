// Where a dragged thing is, on a page that may scroll under it.
import page
import extra/sortable/dragging { Point }
import ../rules/setup { Narwhal }
import ./presses { wobble }

var pressed_at = Point { x: 0.0, y: 0.0 }

// Scrolling is measured by the picture's place on the screen, less any jump that a redraw gave it.
// The window's own position won't do, since the browser scrolls that to hide such a jump.
var top_at_press = 0.0
var jump = 0.0

pub fn begin(at: Point) {
  @pressed_at = at
  @top_at_press = picture_top()
  @jump = 0.0
}

// Waits for the page to be redrawn, and doesn't take that for a scroll.
pub fn allow_for_redraw() {
  before = picture_top()
  await next_draw()
  @jump = picture_top() - before
}

// On a narrow screen, the margin may be covering a lane.
pub fn narwhal_under(pointer: Point) -> Narwhal? {
  if is_over(pointer, "#margin") { return none }
  Narwhal.all.first_where(narwhal => is_over(pointer, "#lane-{narwhal.name}"))
}

// It has if it's still by the press, and no scroll has brought a narwhal under it.
pub fn has_stayed_put(pointer: Point) -> Bool {
  strayed = (pointer.x - @pressed_at.x).hypot(pointer.y - @pressed_at.y)
  strayed <= wobble and (scrolled() <= wobble or narwhal_under(pointer) is none)
}

fn scrolled() -> F64 { (picture_top() - @top_at_press - @jump).abs() }

fn picture_top() -> F64 {
  page.rect("#picture")?.y else panic("the picture is always drawn")
}

fn is_over(pointer: Point, selector: Str) -> Bool {
  spot = page.Rect { x: pointer.x, y: pointer.y, width: 1.0, height: 1.0 }
  page.rect(selector) is some(box) and box.overlaps(spot)
}
