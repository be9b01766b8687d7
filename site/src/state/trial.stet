// The swim that's on the page, and the controls that play it.
import router
import extra/undo
import widgets/toasts
import ../notes/theories { Theory }
import ../notes/wording
import ../rules/attempt { Attempt }
import ../rules/crack { Crack }
import ../rules/experiments { Experiment }
import ../rules/piece { Distance, finish }
import ../rules/setup { Narwhal, Rank, Seed, Setup, max_seed }
import ../rules/terms { Breach }
import ../rules/wardrobe { Item }
import ./address
import ./journal
import ./notebook

// In centimeters a second.
const cruising_speed = 170.0
const slowest_speed = 45.0

var attempt = address.follow().0
pub var is_playing = false
var is_written_up = false
var history = undo.History<(Experiment?, Setup)>.new()
var last_warning = ""

// The theory whose evidence is being looked at, until the narwhals go back to the start.
var shown_theory: Theory? = none

pub live swim = @attempt.swim
pub live experiment = @attempt.experiment
pub live setup = @swim.setup
live seed = @setup.seed
pub live crack = Crack(@seed)
pub live is_at_start = @swim.swum == 0
pub live is_over = @swim.is_over()
pub live can_undo = @history.can_undo()

// Several theories may be about one trial, and the latest isn't always the one that was asked for.
pub live explanation = @shown_theory else notebook.theory_about(@setup)

pub fn link() -> Href { address.of(@attempt) }

task review_link {
  if address.follow().1 is some(warning) { toasts.show(warning, kind: :warning) }

  // Such a link may have had no trial, or have opened as a free swim.
  if router.query("experiment") is not none { router.replace(link()) }
}

pub fn open_experiment(chosen: Experiment) {
  @history.clear()
  line_up(Attempt.opening(chosen))
}

pub fn leave_experiment() {
  @history.clear()
  line_up(Attempt.free(@setup))
}

// It's only a look, so the swim counts as written up already.
pub fn show_evidence(theory: Theory) {
  claim never uses notebook.explain
  claim never uses Storage.set

  shown = theory.setup() else return
  ending = Attempt.ending(@experiment, shown)
  is_leaving = ending.experiment != @experiment
  if shown != @setup or is_leaving { @history.record((@experiment, @setup)) }
  line_up(ending)
  @is_written_up = true
  @shown_theory = theory
  if is_leaving {
    show_warning("That trial needs a free swim. Undo returns to the experiment.")
  }
}

pub fn give(item: Item, wearer: Narwhal?) { change(next => next.give(item, wearer)) }

pub fn move(narwhal: Narwhal, to: Rank) { change(next => next.move(narwhal, to)) }

pub fn undress() {
  match @experiment {
    some(open) => change(next => terms.undress(open, edit next))
    none => change(next => next.undress())
  }
}

pub fn deal() {
  luck = Random.below(1_000_000)
  match @experiment {
    some(open) => change(next => terms.deal(open, edit next, luck))
    none => change(next => next.deal(luck))
  }
}

pub fn choose_crack(number: Seed) { change(next => next.seed = number) }

pub fn find_another_crack() {
  choose_crack(1 + (@seed + Random.below(max_seed - 1)) % max_seed)
}

pub fn undo_change() {
  var earlier = (copy @experiment, copy @setup)
  if @history.undo(edit earlier) {
    line_up(Attempt(earlier.0, earlier.1) catch _ { panic("it kept these terms before") })
  }
}

fn change(make_change: fn(edit Setup)) {
  var next = copy @setup
  make_change(edit next)
  if next == @setup { return }
  allowed = Attempt(@experiment, next) catch breach { return refuse(breach) }
  @history.record((@experiment, @setup))
  line_up(allowed)
}

fn line_up(take next: Attempt) {
  pause()
  show_warning.stop()
  @attempt = next
  begin_afresh()
  router.replace(link())
}

fn begin_afresh() {
  @is_written_up = false
  @shown_theory = none
}

// A drag along the map is refused many times over, so only one reason shows at a time.
fn refuse(breach: Breach) {
  reason = wording.reason(breach)
  if not show_warning.running or @last_warning != reason { show_warning(reason) }
}

action show_warning(warning: Text) {
  restart if running

  @last_warning = warning
  _ = await toasts.show_with_button(warning, "OK", kind: :warning, duration: 5s)
}

pub fn play() {
  @attempt.check_ready() catch breach { return refuse(breach) }
  if @is_over { go_to(0) }
  @is_playing = true
}

pub fn pause() { @is_playing = false }

// A swim is written up once, however often its ending is watched, until it goes back to the start.
pub fn go_to(distance: Distance) {
  @attempt.seek(distance) catch breach { return refuse(breach) }
  notebook.look_for_discoveries(@swim)
  if distance == 0 { begin_afresh() }
  if @swim.is_over() and not @is_written_up {
    @is_written_up = true
    notebook.explain(@swim)
    journal.submit(@attempt)
  }
}

task keep_swimming {
  run while @is_playing

  var last_frame = await Window.next_frame()
  var distance = F64(@swim.swum)
  while not @swim.is_over() {
    now = await Window.next_frame()

    // A hidden tab gets no frames, so a long gap counts as a short one.
    distance += speed_at(distance) * min(now - last_frame, 250.0) / 1000.0
    last_frame = now
    go_to(distance.to_int_clamped(0, finish))
  }

  pause()
}

// The line gathers speed at the start, and glides to a stop.
fn speed_at(distance: F64) -> F64 {
  min(slowest_speed + 2.0 * min(distance, F64(finish) - distance), cruising_speed)
}
