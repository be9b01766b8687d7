// The measurements of the map, which shows the whole crack, with a dashed window around the part
// that's in the picture.
import ../rules/piece { Distance, finish }
import ./staging

pub const length = F64(finish) + staging.width

// The slider stops at multiples of this.
pub const step = 4

// survey.css has this percentage, as the width of the slider's thumb.
expect (100.0 * staging.width / length).to_fixed(1) == "30.3"

// The stop that centers the window on a spot, which is this share of the way along the map.
pub fn distance_at(share: F64) -> Distance {
  distance = share * length - staging.width / 2.0
  ((distance / F64(step)).round() * F64(step)).to_int_clamped(0, finish)
}

expect [0.0, 0.5, 1.0].map(distance_at) == [0, 1632, 3264]
