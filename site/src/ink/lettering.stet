// Handwriting as SVG paths, so that it looks the same whatever fonts a device has.
import random
import ./alphabet
import ./point { Point }

const letter_gap = 2.9
const word_gap = 6.0
const slant = 0.16

// This stands in for a letter that the alphabet lacks, as saved notes might have.
const scribble = "0,2 2,8 3,1 5,8 7,2"

// The word stands on y = 0, and begins at x = 0.
pub data Word { path: Text, width: F64 }

pub fn can_write(text: Str) -> Bool {
  for letter in text.chars {
    if letter != ' ' and alphabet.strokes_of(letter) is none { return false }
  }

  true
}

// No two letters come out quite alike, but a word always comes out the same.
pub fn write(word: Str) -> Word {
  var hand = random.new(word.bytes.sum(byte => Int(byte)))
  var path = "", left = letter_gap / 2.0
  for letter in word.chars {
    if letter == ' ' {
      left += word_gap
      continue
    }

    strokes = alphabet.strokes_of(letter) else scribble
    size = 0.95 + 0.12 * hand.float()
    lift = 1.1 * (hand.float() - 0.5)
    var right = left
    for stroke in strokes.split('|') {
      points = stroke.words().list().map(text => point.parse(text) * size)
      path.add(curve_through(points.map(it => Point(left + it.x + it.y * slant, -it.y - lift))))
      for it in points { right = max(right, left + it.x) }
    }

    left = right + letter_gap
  }

  Word { path, width: left }
}

// A Catmull-Rom spline, written as Bezier curves.
fn curve_through(points: [Point]) -> Text {
  var path = "M{points[0].svg()}"
  for index in 1..points.size {
    (from, to) = (points[index - 1], points[index])
    leaving = from + (to - points[max(index - 2, 0)]) / 6.0
    arriving = to - (points[min(index + 1, points.size - 1)] - from) / 6.0
    path.add("C{leaving.svg()} {arriving.svg()} {to.svg()}")
  }

  path
}

test "every letter of the alphabet can be written" {
  letter = "{Char(u8(each(33..127)))}"
  if can_write(letter) { expect 3.0 < write(letter).width < 22.0 }
}

expect can_write("The quick brown fox jumps over the lazy dog, 1234567890 times!")
expect not can_write("~")
