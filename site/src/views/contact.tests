// Things come off exactly when they look too wide. These tests measure the ink and the walls that
// the browser has drawn, and only ask the rules when to look.
import test_tabs { BrowserTab, css }
import ../ink/point { Point }
import ../rules/crack { tightest }
import ../rules/piece { finish }
import ../rules/reactions { Reaction }
import ../rules/samples { dressed }
import ../rules/setup { Narwhal, Rank }
import ../rules/swim { Swim }
import ../rules/wardrobe { Form, Item }
import ../visit { Device, cards, desktop, open_with, tall_phone }

with test_tabs

const slider_step = 4

// Bjorn gets the thing, along with whatever it takes to give it this form.
fn outfits_for(form: Form) -> List<(Item, Narwhal)> {
  reaction = Reaction.all.first_where(it => it.after == form)
  Item.all
    .filter(item => item.form == form or item.form == reaction?.before or item == reaction?.cause)
    .map(item => (item, Narwhal.bjorn))
}

// The slider's last stop before a narwhal loses a thing that has this form, and that narwhal.
fn last_stop(form: Form, is_crumpled: Bool) -> (Int, Rank) {
  var swim = Swim(dressed(outfits_for(form)))
  for stop in 0..finish by slider_step {
    before = copy swim.pieces
    swim.seek(stop + slider_step)
    for index, was in before {
      rank = was.carrier() else continue
      is_wanted = was.form == form and was.is_crumpled == is_crumpled
      if is_wanted and swim.pieces[index].carrier() is none { return (stop, rank) }
    }
  }

  panic("it never comes off")
}

// An element's least and greatest corners, in centimeters along the crack and across it.
fn extent(tab: BrowserTab, device: Device, selector: Str) -> (Point, Point) {
  stage = tab.bounding_box(css("#stage"))
  cm_per_pixel = 1420.0 / max(stage.width, stage.height)
  box = tab.bounding_box(css(selector))

  // On a narrow screen, they swim up the page.
  (corner, size) = if device.width <= 820 {
    (Point(-box.y - box.height, box.x), Point(box.height, box.width))
  } else {
    (Point(box.x, box.y), Point(box.width, box.height))
  }

  (corner * cm_per_pixel, (corner + size) * cm_per_pixel)
}

fn points_of(tab: BrowserTab, selector: Str) -> List<Point> {
  path = tab.attribute(css(selector), "d") else panic("it isn't a path")
  pairs = path[1..].replace("M", "L").replace(" ", ",")
  pairs.split('L').list().map(point.parse)
}

// Moves a path's points to where the browser has put them, whatever transforms and styles it used.
fn stretched(points: [Point], to: (Point, Point)) -> List<Point> {
  var low = points[0], high = points[0]
  for it in points {
    low = Point(min(low.x, it.x), min(low.y, it.y))
    high = Point(max(high.x, it.x), max(high.y, it.y))
  }

  (size, drawn) = (high - low, to.1 - to.0)
  points.map(
    it => to.0 + Point((it.x - low.x) * drawn.x / size.x, (it.y - low.y) * drawn.y / size.y)
  )
}

fn y_at(wall: [Point], x: F64) -> F64 {
  next = wall.partition_point(corner => corner.x <= x)
  (a, b) = (wall[next - 1], wall[next])
  a.toward(b, (x - a.x) / (b.x - a.x)).y
}

// The least water between a thing and each wall, in centimeters. It's negative if the ink crosses.
fn clearances(tab: BrowserTab, device: Device, form: Form) -> [F64; 2] {
  piece = "#stage [data-form={form.name}]"
  var marks = List<Point>()
  for number in 1..=tab.count(css("{piece} path")) {
    marks.append(points_of(tab, "{piece} path:nth-of-type({number})"))
  }

  ink = stretched(marks, extent(tab, device, piece))
  walls = stretched(points_of(tab, "#stage .walls"), extent(tab, device, "#stage .walls"))
  var north = 1000.0, south = 1000.0
  for it in ink {
    north = min(north, it.y - y_at(walls[..walls.size / 2], it.x))
    south = min(south, y_at(walls[walls.size / 2..], it.x) - it.y)
  }

  [north, south]
}

// How much wider the water is than the sombrero, at its brim, in centimeters.
fn slack_at_brim(tab: BrowserTab, device: Device) -> F64 {
  (low, high) = extent(tab, device, "#stage [data-form=sombrero]")
  shore = stretched(points_of(tab, "#stage .water"), extent(tab, device, "#stage .water"))
  (north, south) = (shore[..shore.size / 2], shore[shore.size / 2..].reversed())
  brim = low.toward(high, 0.3).x
  y_at(south, brim) - y_at(north, brim) - (high.y - low.y)
}

// The thing touches both walls at this stop, and has left that narwhal by the next.
fn expect_loss(tab: BrowserTab, device: Device, form: Form, stop: Int, rank: Rank) {
  tab.type("Distance swum", "{stop}")
  expect cards(tab)[rank].contains(form.label)

  // A wall closes in by less than 2 cm from one of the slider's stops to the next.
  for clearance in clearances(tab, device, form) { expect -4.0 <= clearance <= 2.0 }
  if form == :sombrero { expect slack_at_brim(tab, device).abs() <= 4.0 }
  tab.type("Distance swum", "{stop + slider_step}")
  expect not cards(tab)[rank].contains(form.label)
}

test "on the screen, each thing comes off just as it touches both walls, fresh or crumpled" {
  set_time_limit(300s)
  device = each(desktop, Device { ..tall_phone, is_touched: false })
  for form in Form.all.filter(it => it.width > tightest) {
    tab = open_with(outfits_for(form), device: device)
    for is_crumpled in [false, true] {
      (stop, rank) = last_stop(form, is_crumpled)
      expect_loss(tab, device, form, stop, rank)
    }

    tab.close()
  }

  // These stops don't come from the rules. By Dot's, the sombrero has been crumpled three times.
  tab = open_with([(:sombrero, :agnes)], device: device)
  for (stop, rank) in [(164, 0), (1492, 3)] {
    expect_loss(tab, device, :sombrero, stop, rank)
    expect cards(tab)[rank].ends_with("nothing on")
  }
}
