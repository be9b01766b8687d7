import site
import widgets/toasts
import widgets/tooltips
import ./state/dressing
import ./views/checklist { Checklist }
import ./views/controls
import ./views/hand { Hand }
import ./views/margin
import ./views/notes
import ./views/plate { Plate }
import ./views/roster { Roster }
import ./views/stage { Stage }
import ./views/survey { Survey }

const config = site.Config { base: "./" }

view Page() {
  <div
    class="sheet light"
    on.keydown.escape={margin.put_down()}
    on.touchmove={if dressing.drag.is_lifted { event.prevent_default() }}
  >
    <margin.Margin/>
    <main>
      <header>
        <h1><Hand text="Narwhals in Single File"/></h1>
        <p><Hand text="Field notes on some entirely natural behavior"/></p>
      </header>
      <div class="toolbar"><controls.SwimButtons/><controls.OutfitButtons/></div>
      <Survey/>
      <div class="experiment">
        <div class="frame"><Stage/></div>
        <Roster/>
        <margin.Lanes/>
      </div>
      <div class="notes">
        <div><Plate/><Checklist/></div>
        <notes.Theories/>
        <notes.Observations/>
      </div>
    </main>
    <margin.DraggedItem/>
    <tooltips.Tooltips/>
    <toasts.ToastList/>
  </div>
}
