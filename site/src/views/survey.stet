// A map of the whole crack, which is also the slider that winds the swim back and forth.
import ../ink/ice
import ../ink/point { Point }
import ../ink/staging
import ../rules/piece { Distance, finish }
import ../rules/setup { last_rank }
import ../state/changes
import ../state/crack_number
import ../state/playback
import ../state/presses
import ../state/screen { wobble }
import ../state/trial
import ./hand { Caption, Hand }

const map_length = F64(finish) + staging.width
const step = 4

pub view Survey() {
  <div class="survey">
    <SeedChooser/>
    <div class="map">
      <svg viewBox="0 -170 {map_length} 340" aria-hidden="true">
        <path class="water inked" d={ice.water(trial.crack)}/>
        for squeeze in trial.crack.squeezes {
          <Caption class="gap" text="{squeeze.gap}" at={Point(F64(squeeze.x), -128.0)} size={3.2}/>
        }
        <g transform="translate({trial.swim.swum} 0)">
          <rect
            class="window inked"
            x="4"
            y="-165"
            width={staging.width - 8.0}
            height="330"
            rx="30"
          />
          for rank in 0..=last_rank {
            <path
              class="swimmer inked"
              d="M{staging.forehead(rank).svg()}h110h-110c0-40-60-30-92 0l-20-20v40l20-20c32 30 92 40 92 0"
            />
          }
        </g>
      </svg>
      <Slider/>
    </div>
  </div>
}

// The browser moves a slider as soon as a finger lands on it, even one that's about to scroll. So
// its word is only taken for the mouse and the keys, and a finger is followed here.
view Slider() {
  live swum: Distance = trial.swim.swum
  var is_touched = false
  var landing: PointerEvent? = none
  var is_sliding = false

  fn land(event: PointerEvent) {
    @landing = if event.touch or event.pen { event } else { none }
    @is_sliding = false

    // The browser ignores a press on the thumb, even one that a new crack is about to move away.
    if @landing is none and event.button == 0 {
      seed = trial.setup.seed
      presses.enter_number()
      if trial.setup.seed != seed { playback.wind_to(distance_at(event)) }
    }
  }

  fn follow(event: PointerEvent, is_lifting: Bool) {
    start = @landing else return
    if event.id != start.id { return }
    along = (event.client_x - start.client_x).abs()
    across = (event.client_y - start.client_y).abs()
    if along > max(across, wobble) { @is_sliding = true }
    is_tap = is_lifting and max(along, across) <= wobble
    if is_lifting { @landing = none }
    if @is_sliding or is_tap { playback.wind_to(distance_at(event)) }
  }

  <input
    type="range"
    aria-label="Distance swum"
    min="0"
    max="{finish}"
    step="{step}"
    value={@swum}
    on.input={if not @is_touched { playback.wind_to(value) }}
    on.touchstart={@is_touched = true}
    on.touchend={@is_touched = false}
    on.touchcancel={@is_touched = false}
    on.pointerdown={land(event)}
    on.pointermove={follow(event, is_lifting: false)}
    on.pointerup={follow(event, is_lifting: true)}
    on.pointercancel={@landing = none}
  />
}

// The distance that centers the dashed window on the pointer.
fn distance_at(event: PointerEvent) -> Distance {
  distance = event.x / event.width * map_length - staging.width / 2.0
  ((distance / F64(step)).round() * F64(step)).to_int_clamped(0, finish)
}

view SeedChooser() {
  <div class="buttons">
    <label>
      <Hand text="Crack no."/>
      <input
        inputmode="numeric"
        value={crack_number.showing}
        on.input={crack_number.retype(value)}
        on.keydown={if event.key == "Enter" { presses.enter_number() }}
        on.blur={presses.leave_field()}
      />
    </label>
    <button on.click={changes.find_another_crack()}><Hand text="Another crack"/></button>
  </div>
}
