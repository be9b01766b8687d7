import site
import widgets/toasts
import widgets/tooltips
import ./state/dressing
import ./state/screen
import ./state/trial
import ./views/brief { Brief }
import ./views/catalog
import ./views/checklist { Checklist }
import ./views/controls
import ./views/hand { Hand }
import ./views/margin
import ./views/notes
import ./views/plate { Plate }
import ./views/roster { Roster }
import ./views/stage { Stage }
import ./views/survey { Survey }

const config = site.Config { base: "./" }

view Page() {
  <div
    class="sheet light"
    on.keydown.escape={margin.put_down()}
    on.touchmove={if dressing.drag.is_lifted { event.prevent_default() }}
  >
    <margin.Margin/>
    <main>
      <Heading/>
      <div class="toolbar">
        <controls.SwimButtons/>
        <catalog.ExperimentButtons/>
        <controls.OutfitButtons/>
      </div>
      <Survey/>
      if trial.experiment is some(experiment) { <Brief experiment={experiment}/> }
      <div id="picture" class="picture">
        <div class="frame"><Stage/></div>
        <Roster/>
        <margin.Lanes/>
      </div>
      <div class="notes">
        <Plate/>
        <div><notes.Theories/><Checklist/></div>
        <notes.Observations/>
      </div>
    </main>
    <margin.DraggedItem/>
    <tooltips.Tooltips/>
    <toasts.ToastList/>
  </div>
}

// On a small screen the notes are out of sight, and the picture has no room for instructions.
view Heading() {
  <header>
    <h1><Hand text="Narwhals in Single File"/></h1>
    if trial.is_over and trial.explanation is some(theory) {
      <p class="eureka"><Hand text="Aha! {theory.idea}" is_fresh/></p>
    } else if screen.is_narrow {
      <p><Hand text="Tap a thing below, and then a narwhal."/></p>
    } else {
      <p><Hand text="Field notes on some entirely natural behavior"/></p>
    }
  </header>
}
