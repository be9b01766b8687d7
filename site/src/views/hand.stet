import ../ink/lettering
import ../ink/point { Point }

// Text in the scientist's handwriting. Each word is a picture of its own, so that lines wrap, and
// the plain text is there too, for screen readers. Fresh text appears a word at a time.
pub view Hand(text: Str, is_fresh: Bool = false, is_crossed_out: Bool = false) {
  <span class="hand" class.fresh={is_fresh}>
    <span class="sr-only">{text}</span>
    for index, word in text.words().list() key (index, Text(word)) {
      <Word text={word} index={index} is_crossed_out={is_crossed_out}/>
    }
  </span>
}

view Word(text: Str, index: Int, is_crossed_out: Bool) {
  live word = lettering.write(text)

  <svg
    viewBox="0 -20 {@word.width} 28"
    style.width="{@word.width / 22.0}em"
    style.--index={index}
    aria-hidden="true"
  >
    <path d={@word.path}/>
    if is_crossed_out {
      <path
        class="strike"
        pathLength="1"
        d="M-4 -5Q{@word.width / 2.0} {-2 - index * 5 % 8} {@word.width + 4.0} -5.5"
      />
    }
  </svg>
}

// Handwriting inside a picture, centered on a point.
pub view Caption(text: Str, at: Point, size: F64 = 1.0, ...g) {
  live writing = lettering.write(text)

  <g transform="translate({at.svg()}) scale({size})" ...>
    <text class="plain-text">{text}</text>
    <g class="caption">
      <g transform="translate({-@writing.width / 2.0} 6)">
        <path class="halo" d={@writing.path}/>
        <path d={@writing.path}/>
      </g>
    </g>
  </g>
}
