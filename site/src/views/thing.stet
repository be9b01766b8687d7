import ../ink/drawing
import ../rules/wardrobe { Form }

// A form at its full size, with the tusk's line through the origin.
pub view Thing(form: Form, is_crumpled: Bool = false) {
  live marks = drawing.of(form, is_crumpled: is_crumpled).marks

  for index, mark in @marks key index {
    <path class="inked" d={mark.svg()} fill={mark.wash.color}/>
  }
}

// A form standing upright in a picture of its own.
pub view Thumbnail(form: Form) {
  live sketch = drawing.of(form)

  (low, high) = @sketch.bounds()
  size = high - low
  (width, height) = if @sketch.is_turned { (size.y, size.x) } else { (size.x, size.y) }

  <svg
    class="thumbnail"
    viewBox="{-width / 2.0} {-height / 2.0} {width} {height}"
    aria-hidden="true"
  >
    <g transform="rotate({if @sketch.is_turned { -90 } else { 0 }}) translate({((low + high) * -0.5).svg()})">
      <Thing form={form}/>
    </g>
  </svg>
}
