// The main picture: the narwhals, their things, and the stretch of ice that they're in.
import ../ink/acting
import ../ink/ice
import ../ink/point { Point }
import ../ink/staging
import ../rules/crack { Crack, Squeeze, squeeze_length }
import ../state/dressing
import ../state/screen
import ../state/trial
import ./hand { Caption }
import ./narwhal { Animal }
import ./scenery
import ./thing { Thing }

pub view Stage() {
  <svg
    id="stage"
    class.swimming={trial.is_playing}
    viewBox="0 {-staging.height / 2.0} {staging.width} {staging.height}"
    role="img"
    aria-label="Five narwhals in a crack in the ice"
  >
    <g class="ice" transform="translate({-trial.swim.swum} 0)">
      <Ice crack={trial.crack}/>
      if not screen.is_narrow {
        <scenery.Scenery/>
        if dressing.held is none { <scenery.Instructions/> }
      }
    </g>
    for rank, narwhal in trial.setup.line key narwhal {
      <g transform="translate({staging.forehead(rank).svg()})">
        <Animal narwhal={narwhal} mood={acting.mood_of(rank, trial.swim)}/>
      </g>
    }
    if trial.is_over { <StrandedLabels/> }
    <Pieces/>
    for noise in acting.noises(trial.swim) {
      <Caption class="noise" text={noise.word} at={noise.at} size={1.5} opacity={noise.opacity}/>
    }
  </svg>
}

view Pieces() {
  // Narrow things go on top, so that they aren't lost behind wide ones.
  for piece in trial.swim.pieces.sorted_by(it => -it.full_width) {
    // The keyboard reaches a piece by its button in the margin.
    <g
      class="piece"
      class.crumpled={piece.is_crumpled}
      role="presentation"
      data-form={piece.form.name}
      transform={staging.pose_of(piece, trial.swim).svg()}
      on.pointerdown={dressing.begin_drag(piece.item, event)}
      on.click={if trial.is_at_start { dressing.choose(piece.item) }}
    >
      <Thing form={piece.form} is_crumpled={piece.is_crumpled}/>
    </g>
  }
}

view StrandedLabels() {
  for piece in trial.swim.pieces.filter(it => it.is_stranded()) {
    <Caption class="stranded" text="stranded" at={staging.label_spot(piece, trial.swim)}/>
  }
}

view Ice(crack: Crack) {
  <path class="water" d={ice.water(crack)}/>
  <path class="ripples" d={ice.ripples(crack)}/>
  <path class="hatching" d={ice.hatching(crack)}/>
  <path class="walls inked" d={ice.walls(crack)}/>
  for squeeze in crack.squeezes { <Gauge squeeze={squeeze}/> }
}

view Gauge(squeeze: Squeeze) {
  x = squeeze.x + squeeze_length / 2
  edge = squeeze.gap / 2
  distance = if screen.is_narrow { 82 } else { 54 }

  <g class="gauge">
    <path d="M{x} {-edge - 38}v36m-5-9l5 9 5-9M{x} {edge + 38}v-36m-5 9l5-9 5 9"/>
    <Caption text="{squeeze.gap} cm" at={Point(F64(x), F64(-edge - distance))}/>
  </g>
}
