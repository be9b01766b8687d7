import browser
import widgets/toasts
import ../rules/piece { finish }
import ../state/changes
import ../state/history
import ../state/playback
import ../state/presses
import ../state/trial
import ./hand { Hand }

pub view SwimButtons() {
  live label = if trial.is_playing {
    "Hold still"
  } else if trial.is_over {
    "Swim again"
  } else if trial.is_at_start {
    "Let them swim!"
  } else {
    "Carry on"
  }

  <div class="buttons">
    <button class="go" on.click={playback.play_or_pause()}><Hand text={@label}/></button>
    <button disabled={trial.is_at_start} on.click={playback.wind_to(0)}>
      <Hand text="To the start"/>
    </button>
    <button disabled={not presses.can_swim_further} on.click={playback.wind_to(finish)}>
      <Hand text="To the end"/>
    </button>
  </div>
}

pub view OutfitButtons() {
  <div class="buttons">
    <button on.click={changes.deal()}><Hand text="Surprise me"/></button>
    <button disabled={trial.swim.pieces.is_empty()} on.click={changes.undress()}>
      <Hand text="Undress all"/>
    </button>
    <button disabled={not presses.can_undo} on.click={history.go_back()}>
      <Hand text="Undo"/>
    </button>
    <button on.click={await copy_link()}><Hand text="Copy link"/></button>
  </div>
}

fn copy_link() {
  link = "{window.origin}{window.location.pathname}{trial.link()}"
  if await Clipboard.write(link) {
    toasts.show("Copied. Anyone who opens it can replicate your findings.")
  } else {
    toasts.show("This browser wouldn't copy it. The address bar has the same link.", kind: :warning)
  }
}
