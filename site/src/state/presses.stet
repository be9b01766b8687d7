// Every press comes here before any control hears of it, and meets two rules, in this order:
//
// 1. It enters a crack's number that has been typed, as it lifts or as it begins a drag.
// 2. It goes no further if it's a second press on Show me's spot, as second_press.stet judges.
//
// An ignored press can't take the focus from the field or begin a drag, so it only enters the
// number if it lands on a button.
//
// If you're adding a control:
//
// - A button needs nothing, since the number is entered before its click. If it's disabled at the
//   finish, or with nothing to undo, it goes by this file's `can_swim_further` or `can_undo`.
// - Winding the swim needs nothing, since `playback.wind_to` enters the number.
// - Any other drag calls `enter_number` as it begins, since it may leave the focus in the field.
import browser
import ./crack_number
import ./history
import ./second_press
import ./trial

// How many pixels a finger or a mouse may stray without meaning to go anywhere.
pub const wobble = 16.0

type Pointer = up | down | down_after_leaving_field

var pointer = Pointer.up

// Whether the latest click came from a key, and not from a mouse or a finger.
pub var is_by_key = false

// A new crack stops the swim, calls the narwhals back and can be undone, all between a press and
// its click. So a press remembers whether it found them swimming, and one on a disabled button
// enables those that a new crack would, or else its click would never come.
var was_playing = false
var is_about_to_enter = false

pub live found_them_swimming = @was_playing and not @is_by_key
pub live can_swim_further = not trial.is_over or @is_about_to_enter
pub live can_undo = history.can_undo or @is_about_to_enter

pub fn enter_number() {
  @is_about_to_enter = false
  crack_number.enter()
}

// A new crack moves things about, which would take a button out from under the press that left the
// field. So the number waits until that press lifts, which is just before its click.
pub fn leave_field() {
  if @pointer == :up { enter_number() } else { @pointer = :down_after_leaving_field }
}

// A tap moves the focus after the finger has lifted, between a mousedown and a mouseup.
task follow_presses {
  window.on_pointerdown(event => begin(event), capture: true)
  window.on_mousedown(event => move_focus(event), capture: true)
  window.on_pointerup(_ => lift(), capture: true)
  window.on_mouseup(_ => lift(), capture: true)
  window.on_contextmenu(_ => lift(), capture: true)
  window.on_pointercancel(_ => give_way_to_scroll(), capture: true)
  window.on_click(event => click(event), capture: true)
}

fn begin(event: MouseEvent) {
  hold()
  @is_about_to_enter = crack_number.is_typed and event.target_element?.matches(":disabled") == true
  second_press.judge(event)
  if second_press.is_ignored { swallow(event) }
}

fn move_focus(event: MouseEvent) {
  hold()
  @was_playing = trial.is_playing
  if second_press.is_ignored and not is_from_key(event) { swallow(event) }
}

fn hold() {
  if @pointer == :up { @pointer = :down }
}

fn lift() {
  if @pointer == :down_after_leaving_field { enter_number() }
  @pointer = :up
}

fn give_way_to_scroll() {
  @is_about_to_enter = false
  lift()
}

// Not every button takes the focus, so the number may still be waiting.
fn click(event: MouseEvent) {
  @is_by_key = is_from_key(event)
  if crack_number.is_typed and event.target_element?.closest("button") is not none {
    enter_number()
  }

  if second_press.is_ignored and not @is_by_key { swallow(event) }
}

// The detail is the number of clicks in a row.
fn is_from_key(event: MouseEvent) -> Bool { event.detail == 0 }

fn swallow(event: Event) {
  event.prevent_default()
  event.stop_immediate_propagation()
}
