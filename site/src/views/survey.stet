// A map of the whole crack, which is also the slider that winds the swim back and forth.
import ../ink/chart
import ../ink/ice
import ../ink/point { Point }
import ../ink/staging
import ../rules/piece { finish }
import ../rules/setup { last_rank }
import ../state/changes
import ../state/crack_number
import ../state/presses
import ../state/trial
import ../state/winding
import ./hand { Caption, Hand }

pub view Survey() {
  <div class="survey">
    <SeedChooser/>
    <div class="map">
      <svg viewBox="0 -170 {chart.length} 340" aria-hidden="true">
        <path class="water inked" d={ice.water(trial.crack)}/>
        for squeeze in trial.crack.squeezes {
          <Caption class="gap" text="{squeeze.gap}" at={Point(F64(squeeze.x), -128.0)} size={3.2}/>
        }
        <g transform="translate({trial.swim.swum} 0)">
          <rect
            class="window inked"
            x="4"
            y="-165"
            width={staging.width - 8.0}
            height="330"
            rx="30"
          />
          for rank in 0..=last_rank {
            <path
              class="swimmer inked"
              d="M{staging.forehead(rank).svg()}h110h-110c0-40-60-30-92 0l-20-20v40l20-20c32 30 92 40 92 0"
            />
          }
        </g>
      </svg>
      <Slider/>
    </div>
  </div>
}

view Slider() {
  <input
    type="range"
    aria-label="Distance swum"
    min="0"
    max="{finish}"
    step="{chart.step}"
    value={trial.swim.swum}
    on.input={winding.obey_slider(value)}
    on.touchstart={winding.begin_touch()}
    on.touchend={winding.end_touch()}
    on.touchcancel={winding.end_touch()}
    on.pointerdown={winding.press(event)}
    on.pointermove={winding.move_finger(event)}
    on.pointerup={winding.lift_finger(event)}
    on.pointercancel={winding.forget_finger()}
  />
}

view SeedChooser() {
  <div class="buttons">
    <label>
      <Hand text="Crack no."/>
      <input
        inputmode="numeric"
        value={crack_number.showing}
        on.input={crack_number.retype(value)}
        on.keydown={if event.key == "Enter" { presses.enter_number() }}
        on.blur={presses.leave_field()}
      />
    </label>
    <button on.click={changes.find_another_crack()}><Hand text="Another crack"/></button>
  </div>
}
