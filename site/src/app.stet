import ./views/drawing { Drawing }

view Page() {
  <div class="app">
    <header class="masthead">
      <hgroup>
        <h1>"What the Cutter Misses"</h1>
        <p>"A round cutter can't make a corner tighter than itself. See what that costs."</p>
      </hgroup>
    </header>
    <main>
      <section class="bench" aria-label="Drawing"><Drawing/></section>
    </main>
  </div>
}
