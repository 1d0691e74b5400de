import ./header { Header }
import ./play
import ./stage { Stage }
import ./tray { Tray }

view Page() {
  <main class="light {play.level.season.name}">
    <Header/>
    <Stage/>
    <Tray/>
  </main>
}
