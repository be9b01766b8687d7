// A labeled close-up of the last narwhal, and an account of where everything else has got to.
import ../ink/acting
import ../ink/point { Point }
import ../ink/staging
import ../rules/setup { last_rank }
import ../state/trial
import ./hand { Caption, Hand }
import ./narwhal { Animal }
import ./thing { Thing }

pub view Plate() {
  live narwhal = trial.setup.line[last_rank]
  live load = trial.swim.load_of(last_rank).sorted_by(piece => piece.seat)
  live forehead = staging.forehead(last_rank)
  live reach = max(@load.map(piece => piece.full_width).max() else 1, 64) / 2 + 26

  <section class="plate">
    <h2><Hand text="A typical narwhal ({@narwhal.label})"/></h2>
    <svg
      class="close-up"
      viewBox="{@forehead.x - 118.0} {-@reach} 270 {2 * @reach}"
      aria-hidden="true"
    >
      <g transform="translate({@forehead.svg()})">
        <Animal narwhal={@narwhal} mood={acting.mood_of(last_rank, trial.swim)}/>
      </g>
      for index, piece in @load {
        pose = staging.pose_of(piece, trial.swim)
        <g transform={pose.svg()}><Thing form={piece.form} is_crumpled={piece.is_crumpled}/></g>
        <Pointer index={index} x={pose.at.x} width={piece.width}/>
      }
    </svg>
    <ul class="legend">
      for index, piece in @load { <li><Hand text="{letter(index)}) {piece.form.label}"/></li> }
    </ul>
    <Inventory/>
  </section>
}

fn letter(index: Int) -> Text { "{Char(u8(Int('a') + index))}" }

view Pointer(index: Int, x: F64, width: Int) {
  side = if index % 2 == 0 { -1.0 } else { 1.0 }
  edge = side * (F64(width) / 2.0 + 3.0)

  <g class="pointer">
    <path d="M{x} {edge}v{side * 8.0}"/>
    <Caption text={letter(index)} at={Point(x, edge + side * 15.0)} size={0.6}/>
  </g>
}

view Inventory() {
  live total = trial.swim.pieces.size
  live carried = trial.swim.pieces.count(piece => piece.carrier() is not none)
  live stranded =
    trial.swim.pieces.filter(piece => piece.is_stranded()).map(piece => piece.form.label)
  live flying = @total - @carried - @stranded.size

  <div class="inventory">
    <p><Hand text="Issued: {@total}. On narwhals: {@carried}. Aloft: {@flying}."/></p>
    <p>
      <Hand text="On the ice: {if @stranded.is_empty() { "nothing" } else { @stranded.join(", ") }}."/>
    </p>
  </div>
}
