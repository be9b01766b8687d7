// Moving the swim along, by the clock or by hand.
import ../rules/piece { Distance, finish }
import ./presses
import ./trial

// In centimeters a second.
const cruising_speed = 170.0
const slowest_speed = 45.0

// If a typed number has just stopped the swim, Hold still mustn't start it again.
pub fn play_or_pause() {
  if trial.is_playing or presses.found_them_swimming { trial.pause() } else { trial.play() }
}

// What's wound is always the crack whose number is showing.
pub fn wind_to(distance: Distance) {
  presses.enter_number()
  trial.pause()
  trial.go_to(distance)
}

task keep_swimming {
  run while trial.is_playing

  var last_frame = await Window.next_frame()
  var distance = F64(trial.swim.swum)
  while not trial.is_over {
    now = await Window.next_frame()

    // A hidden tab gets no frames, so a long gap counts as a short one.
    distance += speed_at(distance) * min(now - last_frame, 250.0) / 1000.0
    last_frame = now
    trial.go_to(distance.to_int_clamped(0, finish))
  }

  trial.pause()
}

// The line gathers speed at the start, and glides to a stop.
fn speed_at(distance: F64) -> F64 {
  min(slowest_speed + 2.0 * min(distance, F64(finish) - distance), cruising_speed)
}
