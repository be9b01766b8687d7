// A map of the whole crack, which is also the slider that winds the swim back and forth.
import ../ink/ice
import ../ink/point { Point }
import ../ink/staging
import ../rules/piece { Distance, finish }
import ../rules/setup { Seed, last_rank }
import ../state/trial
import ./hand { Caption, Hand }

const map_length = F64(finish) + staging.width

pub view Survey() {
  live swum: Distance = trial.swim.swum

  <div class="survey">
    <SeedChooser/>
    <div class="map">
      <svg viewBox="0 -170 {map_length} 340" aria-hidden="true">
        <path class="water inked" d={ice.water(trial.crack)}/>
        for squeeze in trial.crack.squeezes {
          <Caption class="gap" text="{squeeze.gap}" at={Point(F64(squeeze.x), -128.0)} size={3.2}/>
        }
        <g transform="translate({@swum} 0)">
          <rect
            class="window inked"
            x="4"
            y="-165"
            width={staging.width - 8.0}
            height="330"
            rx="30"
          />
          for rank in 0..=last_rank {
            <path
              class="swimmer inked"
              d="M{staging.forehead(rank).svg()}h110h-110c0-40-60-30-92 0l-20-20v40l20-20c32 30 92 40 92 0"
            />
          }
        </g>
      </svg>
      <input
        type="range"
        aria-label="Distance swum"
        min="0"
        max="{finish}"
        step="4"
        value={@swum}
        on.input={trial.wind_to(value)}
      />
    </div>
  </div>
}

view SeedChooser() {
  <div class="buttons">
    <label>
      <Hand text="Crack no."/>
      <input inputmode="numeric" value={trial.setup.seed} on.change={trial.choose_crack(value)}/>
    </label>
    <button on.click={trial.find_another_crack()}><Hand text="Another crack"/></button>
  </div>
}
