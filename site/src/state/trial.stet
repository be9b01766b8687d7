// The swim that's on the page. changes.stet lines up another, and playback.stet moves it along.
import router
import ../rules/attempt { Attempt }
import ../rules/crack { Crack }
import ../rules/piece { Distance }
import ./address
import ./warning
import ./write_up

var attempt = address.opening.attempt
pub var is_playing = false

pub live swim = @attempt.swim
pub live experiment = @attempt.experiment
pub live setup = @swim.setup
live seed = @setup.seed
pub live crack = Crack(@seed)
pub live is_at_start = @swim.swum == 0
pub live is_over = @swim.is_over()
pub live explanation = write_up.explanation(@setup)

pub fn link() -> Href { address.of(@attempt) }

pub fn line_up(take next: Attempt, take status: write_up.Status = :unwritten) {
  pause()
  warning.dismiss()
  @attempt = next
  write_up.begin(status)
  router.replace(link())
}

pub fn play() {
  @attempt.check_ready() catch breach { return warning.refuse(breach) }
  if @is_over { go_to(0) }
  @is_playing = true
}

pub fn pause() { @is_playing = false }

pub fn go_to(distance: Distance) {
  @attempt.seek(distance) catch breach { return warning.refuse(breach) }
  write_up.follow(@attempt)
}
