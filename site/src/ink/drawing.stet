// Each form's drawing as it sits on a tusk that points along x. It's measured and scaled here, so
// that its ink reaches exactly as far across the crack as the rules say that it does.
import ../rules/wardrobe { Form }
import ./clothes
import ./gear
import ./marks { Mark }
import ./point { Point }

// Clothes are turned to face the way that the narwhal swims, while gear stays upright.
pub data Drawing { marks: List<Mark>, is_turned: Bool }

pub fn of(form: Form, is_crumpled: Bool = false) -> Drawing {
  sketch = sketch_of(form)
  (top_left, bottom_right) = sketch.bounds()
  middle = Point(0.0, (top_left.y + bottom_right.y) / 2.0)
  scale = F64(form.width) / (bottom_right.y - top_left.y)
  fitted = sketch.moved(point => (point - middle) * scale)
  if is_crumpled { fitted.moved(pleated) } else { fitted }
}

pub fn Drawing.points(self) -> List<Point> {
  @marks.flat_map(mark => mark.lines.flat_map(points => points))
}

pub fn Drawing.bounds(self) -> (Point, Point) {
  points = @points()
  var low = points[0], high = points[0]
  for point in points {
    low = Point(min(low.x, point.x), min(low.y, point.y))
    high = Point(max(high.x, point.x), max(high.y, point.y))
  }

  (low, high)
}

fn Drawing.moved(self, move: fn(Point) -> Point) -> Drawing {
  Drawing { marks: @marks.map(mark => mark.moved(move)), is_turned: @is_turned }
}

// Pleats only move ink along the tusk, so they don't change a thing's width.
fn pleated(point: Point) -> Point {
  zigzag = (point.y.floor_mod(30.0) - 15.0).abs() / 7.5 - 1.0
  Point(point.x + 2.2 * zigzag, point.y)
}

fn turned(take marks: List<Mark>) -> Drawing {
  Drawing { marks, is_turned: true }.moved(point => Point(-point.y, point.x))
}

fn upright(take marks: List<Mark>) -> Drawing { Drawing { marks, is_turned: false } }

fn sketch_of(form: Form) -> Drawing {
  match form {
    :sombrero => turned(clothes.sombrero())
    :helmet => turned(clothes.helmet())
    :top_hat => turned(clothes.top_hat())
    :hat_with_hare => turned(clothes.top_hat() + clothes.hare())
    :wig => turned(clothes.wig())
    :frizzed_wig => turned(clothes.frizzed_wig())
    :tutu => turned(clothes.tutu(:pink, :white))
    :black_tutu => turned(clothes.tutu(:black, :slate))
    :life_ring => turned(clothes.life_ring())
    :glove => turned(clothes.glove())
    :inflated_glove => turned(clothes.inflated_glove())
    :umbrella => turned(clothes.umbrella())
    :open_umbrella => turned(clothes.open_umbrella())
    :kettle => upright(gear.kettle())
    :magnet => upright(gear.magnet())
    :electromagnet => upright(gear.magnet() + gear.sparks())
    :thermometer => upright(gear.thermometer(-4))
    :boiled_thermometer => upright(gear.boiled_thermometer())
    :battery => upright(gear.battery())
    :corn => upright(gear.corn())
    :popcorn => upright(gear.popcorn())
    :squid => upright(gear.squid(:violet, 20))
    :furious_squid => upright(gear.furious_squid())
    :proposal => upright(gear.proposal())
    :reviewed_proposal => upright(gear.proposal() + gear.ink_blot())
    :carrot => upright(gear.carrot(false))
    :nibbled_carrot => upright(gear.carrot(true))
  }
}
