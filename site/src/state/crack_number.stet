// The field that has the crack's number. A finger can drag without taking the focus from it, so
// each drag begins by calling `enter`.
import browser
import locale
import unicode
import widgets/toasts
import ../rules/setup { Seed, max_seed }
import ./trial

// This is text, since a field that holds a Seed only says "This isn't valid."
var typed: Text? = none

var is_pointer_down = false
var is_left_by_press = false

// A press on a disabled button is about to enter a number. If a new crack would enable that button,
// it has to be enabled now, or the press would be lost.
pub var is_about_to_enter = false

pub live showing = @typed else "{trial.setup.seed}"

pub fn retype(text: Str) { @typed = text }

// Takes or refuses whatever has been typed.
pub fn enter() {
  text = @typed.take() else return
  @is_about_to_enter = false
  if read_seed(unicode.trim(text)) is some(seed) {
    trial.choose_crack(seed)
  } else {
    toasts.show("Cracks are numbered from 1 to {max_seed}.", kind: :warning)
  }
}

// A new crack moves things about, which would take a button out from under the press that left the
// field. So the number waits until that press lifts, which is just before its click.
pub fn leave() {
  if @is_pointer_down { @is_left_by_press = true } else { enter() }
}

// A tap moves the focus after the finger has lifted, between a mousedown and a mouseup.
task follow_presses {
  window.on_pointerdown(event => press(event), capture: true)
  window.on_mousedown(_ => @is_pointer_down = true, capture: true)
  window.on_pointerup(_ => lift(), capture: true)
  window.on_mouseup(_ => lift(), capture: true)
  window.on_contextmenu(_ => lift(), capture: true)
  window.on_pointercancel(_ => cancel(), capture: true)
  window.on_click(event => click(event), capture: true)
}

fn press(event: Event) {
  @is_pointer_down = true
  @is_about_to_enter = @typed is not none and event.target_element?.matches(":disabled") == true
}

fn lift() {
  if @is_left_by_press { enter() }
  @is_pointer_down = false
  @is_left_by_press = false
}

// Not every button takes the focus.
fn click(event: Event) {
  if @typed is not none and event.target_element?.closest("button") is not none { enter() }
}

// The finger has begun to scroll.
fn cancel() {
  @is_about_to_enter = false
  lift()
}

// It may be in any script's digits, and have its thousands marked.
fn read_seed(typed: Str) -> Seed? {
  var respelled = "", digits = ""
  for letter in typed.chars {
    digit = unicode.digit_value(letter).map(it => "{it}")
    respelled.add(digit else "{letter}")
    digits.add(digit else "")
  }

  seed = try Seed.of(try digits.to_int())
  is_marked = respelled == seed.with_commas() or typed == locale.number(seed)
  if respelled.to_int() == seed or is_marked { seed } else { none }
}
