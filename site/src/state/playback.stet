// Playing the swim, and winding it by hand.
import ../rules/piece { Distance }
import ./presses
import ./trial

// If a typed number has just stopped the swim, Hold still mustn't start it again.
pub fn play_or_pause() {
  if trial.is_playing or presses.found_them_swimming { trial.pause() } else { trial.play() }
}

// What's wound is always the crack whose number is showing.
pub fn wind_to(distance: Distance) {
  presses.enter_number()
  trial.pause()
  trial.go_to(distance)
}
