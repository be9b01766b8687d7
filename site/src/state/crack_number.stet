// The field that has the crack's number. presses.stet decides when what's typed there is entered.
import widgets/toasts
import ../rules/setup { max_seed }
import ./changes
import ./numerals
import ./trial

// This is text, since a field that holds a Seed only says "This isn't valid."
var typed: Text? = none

pub live is_typed = @typed is not none
pub live showing = @typed else "{trial.setup.seed}"

pub fn retype(text: Str) { @typed = text }

// Takes or refuses whatever has been typed.
pub fn enter() {
  text = @typed.take() else return
  if numerals.read_seed(text) is some(seed) {
    changes.choose_crack(seed)
  } else {
    toasts.show("Cracks are numbered from 1 to {max_seed}.", kind: :warning)
  }
}
