// The field that has the crack's number. A finger can drag without taking the focus from it, so each
// drag begins by calling `enter`.
import locale
import unicode
import widgets/toasts
import ../rules/setup { Seed, max_seed }
import ./trial

// This is text, since a field that holds a Seed only says "This isn't valid."
var typed: Text? = none

pub live showing = @typed else "{trial.setup.seed}"

pub fn retype(text: Str) { @typed = text }

// Takes or refuses whatever has been typed.
pub fn enter() {
  text = @typed.take() else return
  if read_seed(unicode.trim(text)) is some(seed) {
    trial.choose_crack(seed)
  } else {
    toasts.show("Cracks are numbered from 1 to {max_seed}.", kind: :warning)
  }
}

// It may be in any script's digits, and have its thousands marked.
fn read_seed(typed: Str) -> Seed? {
  var respelled = "", digits = ""
  for letter in typed.chars {
    digit = unicode.digit_value(letter).map(it => "{it}")
    respelled.add(digit else "{letter}")
    digits.add(digit else "")
  }

  seed = try Seed.of(try digits.to_int())
  is_marked = respelled == seed.with_commas() or typed == locale.number(seed)
  if respelled.to_int() == seed or is_marked { seed } else { none }
}
