import ./views/controls
import ./views/hand { Hand }
import ./views/stage { Stage }

view Page() {
  <div class="sheet light">
    <main>
      <header>
        <h1><Hand text="Narwhals in Single File"/></h1>
        <p><Hand text="Field notes on some entirely natural behavior"/></p>
      </header>
      <div class="toolbar"><controls.SwimButtons/></div>
      <div class="frame"><Stage/></div>
    </main>
  </div>
}
