import ./views/hand { Hand }

view Page() {
  <div class="sheet light">
    <main>
      <header>
        <h1><Hand text="Narwhals in Single File"/></h1>
        <p><Hand text="Field notes on some entirely natural behavior"/></p>
      </header>
    </main>
  </div>
}
