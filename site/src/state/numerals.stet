// Reading a crack's number as a person might write it.
import locale
import unicode
import ../rules/setup { Seed }

// It may be in any script's digits, and have its thousands marked.
pub fn read_seed(text: Str) -> Seed? {
  typed = unicode.trim(text)
  var respelled = "", digits = ""
  for letter in typed.chars {
    digit = unicode.digit_value(letter).map(it => "{it}")
    respelled.add(digit else "{letter}")
    digits.add(digit else "")
  }

  seed = try Seed.of(try digits.to_int())
  is_marked = respelled == seed.with_commas() or typed == locale.number(seed)
  if respelled.to_int() == seed or is_marked { seed } else { none }
}
