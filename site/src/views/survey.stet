// A map of the whole crack, which is also the slider that winds the swim back and forth.
import locale
import unicode
import widgets/toasts
import ../ink/ice
import ../ink/point { Point }
import ../ink/staging
import ../rules/piece { Distance, finish }
import ../rules/setup { Seed, last_rank, max_seed }
import ../state/trial
import ./hand { Caption, Hand }

const map_length = F64(finish) + staging.width

pub view Survey() {
  live swum: Distance = trial.swim.swum

  <div class="survey">
    <SeedChooser/>
    <div class="map">
      <svg viewBox="0 -170 {map_length} 340" aria-hidden="true">
        <path class="water inked" d={ice.water(trial.crack)}/>
        for squeeze in trial.crack.squeezes {
          <Caption class="gap" text="{squeeze.gap}" at={Point(F64(squeeze.x), -128.0)} size={3.2}/>
        }
        <g transform="translate({@swum} 0)">
          <rect
            class="window inked"
            x="4"
            y="-165"
            width={staging.width - 8.0}
            height="330"
            rx="30"
          />
          for rank in 0..=last_rank {
            <path
              class="swimmer inked"
              d="M{staging.forehead(rank).svg()}h110h-110c0-40-60-30-92 0l-20-20v40l20-20c32 30 92 40 92 0"
            />
          }
        </g>
      </svg>
      <input
        type="range"
        aria-label="Distance swum"
        min="0"
        max="{finish}"
        step="4"
        value={@swum}
        on.input={trial.wind_to(value)}
      />
    </div>
  </div>
}

view SeedChooser() {
  <div class="buttons">
    <label>
      <Hand text="Crack no."/>
      <input inputmode="numeric" value="{trial.setup.seed}" on.change={enter_crack(value)}/>
    </label>
    <button on.click={trial.find_another_crack()}><Hand text="Another crack"/></button>
  </div>
}

// The field holds text, since one that holds a Seed only says "This isn't valid."
fn enter_crack(typed: Str) {
  if read_seed(unicode.trim(typed)) is some(seed) {
    trial.choose_crack(seed)
  } else {
    toasts.show("Cracks are numbered from 1 to {max_seed}.", kind: :warning)
  }
}

// It may be in any script's digits, and have its thousands marked.
fn read_seed(typed: Str) -> Seed? {
  var respelled = "", digits = ""
  for letter in typed.chars {
    digit = unicode.digit_value(letter).map(it => "{it}")
    respelled.add(digit else "{letter}")
    digits.add(digit else "")
  }

  seed = try Seed.of(try digits.to_int())
  is_marked = respelled == seed.with_commas() or typed == locale.number(seed)
  if respelled.to_int() == seed or is_marked { seed } else { none }
}
