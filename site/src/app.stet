import widgets/toasts
import widgets/tooltips
import ./commands
import ./header { Header }
import ./level_map { LevelMap }
import ./play
import ./stage { Stage }
import ./tray { Tray }

view Page() {
  <main class="light {play.level.season.name}">
    <Header/>
    <Stage/>
    <Tray/>
    if commands.overlay == :level_map { <LevelMap on.close={commands.show(none)}/> }
    <toasts.ToastList/>
    <tooltips.Tooltips/>
  </main>
}
