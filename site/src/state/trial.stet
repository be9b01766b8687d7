// The swim that's on the page, and the controls that play it.
import router
import extra/undo
import widgets/toasts
import ../rules/code
import ../rules/crack { Crack }
import ../rules/piece { Distance, finish }
import ../rules/setup { Narwhal, Rank, Seed, Setup, max_seed }
import ../rules/swim { Swim }
import ../rules/wardrobe { Item }
import ./notebook

// In centimeters a second.
const cruising_speed = 170.0
const slowest_speed = 45.0

pub var swim = Swim(linked_setup() else first_setup())
pub var is_playing = false
var is_written_up = false
var history = undo.History<Setup>.new()

pub live setup = @swim.setup
live seed = @setup.seed
pub live crack = Crack(@seed)
pub live is_at_start = @swim.swum == 0
pub live is_over = @swim.is_over()
pub live can_undo = @history.can_undo()

fn linked_setup() -> Setup? { code.decode(try router.query("trial")) }

task report_damaged_link {
  if router.query("trial") is not none and linked_setup() is none {
    toasts.show("That link is damaged, so here are the usual outfits.", kind: :warning)
  }
}

// A few things are on already, to show where things go.
fn first_setup() -> Setup {
  var first = Setup(153)
  first.give(:sombrero, :agnes)
  first.give(:kettle, :bjorn)
  first.give(:tutu, :clive)
  first.give(:glove, :clive)
  first
}

pub fn give(item: Item, wearer: Narwhal?) { change(next => next.give(item, wearer)) }

pub fn move(narwhal: Narwhal, to: Rank) { change(next => next.move(narwhal, to)) }

pub fn undress() { change(next => next.undress()) }

pub fn deal() {
  luck = Random.below(1_000_000)
  change(next => next.deal(luck))
}

pub fn choose_crack(number: Seed) { change(next => next.seed = number) }

pub fn find_another_crack() {
  choose_crack(1 + (@seed + Random.below(max_seed - 1)) % max_seed)
}

pub fn undo_change() {
  var earlier = copy @swim.setup
  if @history.undo(edit earlier) { line_up(earlier) }
}

fn change(make_change: fn(edit Setup)) {
  var next = copy @swim.setup
  @history.change(edit next, make_change)
  if next != @swim.setup { line_up(next) }
}

fn line_up(next: Setup) {
  pause()
  @swim = Swim(next)
  @is_written_up = false
  router.replace("?trial={code.encode(next)}")
}

pub fn play() {
  if @is_over { go_to(0) }
  @is_playing = true
}

pub fn pause() { @is_playing = false }

pub fn wind_to(distance: Distance) {
  pause()
  go_to(distance)
}

// A swim is written up once, however often its ending is watched, until it goes back to the start.
fn go_to(distance: Distance) {
  @swim.seek(distance)
  notebook.look_for_discoveries(@swim)
  if distance == 0 { @is_written_up = false }
  if @swim.is_over() and not @is_written_up {
    @is_written_up = true
    notebook.explain(@swim)
  }
}

task keep_swimming {
  run while @is_playing

  var last_frame = await Window.next_frame()
  var distance = F64(@swim.swum)
  while not @swim.is_over() {
    now = await Window.next_frame()

    // A hidden tab gets no frames, so a long gap counts as a short one.
    distance += speed_at(distance) * min(now - last_frame, 250.0) / 1000.0
    last_frame = now
    go_to(distance.to_int_clamped(0, finish))
  }

  pause()
}

// The line gathers speed at the start, and glides to a stop.
fn speed_at(distance: F64) -> F64 {
  min(slowest_speed + 2.0 * min(distance, F64(finish) - distance), cruising_speed)
}
