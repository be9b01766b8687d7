import site
import widgets/toasts
import widgets/tooltips
import ./state/dressing
import ./state/screen
import ./views/checklist { Checklist }
import ./views/controls
import ./views/hand { Hand }
import ./views/margin
import ./views/notes
import ./views/plate { Plate }
import ./views/roster { Roster }
import ./views/stage { Stage }
import ./views/survey { Survey }

const config = site.Config { base: "./" }

view Page() {
  // A narrow picture has no room for the instructions.
  live subtitle = if screen.is_narrow {
    "Tap a thing below, and then a narwhal."
  } else {
    "Field notes on some entirely natural behavior"
  }

  <div
    class="sheet light"
    on.keydown.escape={margin.put_down()}
    on.touchmove={if dressing.drag.is_lifted { event.prevent_default() }}
  >
    <margin.Margin/>
    <main>
      <header>
        <h1><Hand text="Narwhals in Single File"/></h1>
        <p><Hand text={@subtitle}/></p>
      </header>
      <div class="toolbar"><controls.SwimButtons/><controls.OutfitButtons/></div>
      <Survey/>
      <div class="experiment">
        <div class="frame"><Stage/></div>
        <Roster/>
        <margin.Lanes/>
      </div>
      <div class="notes">
        <Plate/>
        <div><notes.Theories/><Checklist/></div>
        <notes.Observations/>
      </div>
    </main>
    <margin.DraggedItem/>
    <tooltips.Tooltips/>
    <toasts.ToastList/>
  </div>
}
