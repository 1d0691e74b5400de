import ./play
import ./stage { Stage }
import ./tray { Tray }

view Page() {
  <main class="light {play.level.season.name}">
    <header>
      <h1>"Fold the Lattice Wall"</h1>
    </header>
    <Stage/>
    <Tray/>
  </main>
}
