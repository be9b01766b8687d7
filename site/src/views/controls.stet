import browser
import widgets/toasts
import ../rules/piece { finish }
import ../state/crack_number
import ../state/trial
import ./hand { Hand }

pub view SwimButtons() {
  live label = if trial.is_playing {
    "Hold still"
  } else if trial.is_over {
    "Swim again"
  } else if trial.is_at_start {
    "Let them swim!"
  } else {
    "Carry on"
  }

  // A typed number stops the swim before the click, and Hold still mustn't then start it again.
  var was_playing = false

  fn play_or_pause(event: PointerEvent) {
    is_by_key = event.click_count == 0
    if trial.is_playing or (@was_playing and not is_by_key) { trial.pause() } else { trial.play() }
  }

  <div class="buttons">
    <button
      class="go"
      on.mousedown={@was_playing = trial.is_playing}
      on.click={play_or_pause(event)}
    >
      <Hand text={@label}/>
    </button>
    <button disabled={trial.is_at_start} on.click={trial.wind_to(0)}>
      <Hand text="To the start"/>
    </button>
    <button
      disabled={trial.is_over and not crack_number.is_about_to_enter}
      on.click={trial.wind_to(finish)}
    >
      <Hand text="To the end"/>
    </button>
  </div>
}

pub view OutfitButtons() {
  <div class="buttons">
    <button on.click={trial.deal()}><Hand text="Surprise me"/></button>
    <button disabled={trial.swim.pieces.is_empty()} on.click={trial.undress()}>
      <Hand text="Undress all"/>
    </button>
    <button
      disabled={not trial.can_undo and not crack_number.is_about_to_enter}
      on.click={trial.undo_change()}
    >
      <Hand text="Undo"/>
    </button>
    <button on.click={await copy_link()}><Hand text="Copy link"/></button>
  </div>
}

fn copy_link() {
  link = "{window.origin}{window.location.pathname}{trial.link()}"
  if await Clipboard.write(link) {
    toasts.show("Copied. Anyone who opens it can replicate your findings.")
  } else {
    toasts.show("This browser wouldn't copy it. The address bar has the same link.", kind: :warning)
  }
}
