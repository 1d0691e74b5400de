import widgets/tooltips
import ./commands
import ./day_results
import ./double_clicks
import ./header { Header }
import ./help { Help }
import ./keys
import ./level_map { LevelMap }
import ./play
import ./share { BrowserCopier, Copier, ShareSheet }
import ./showing
import ./stage { Stage }
import ./tray { Tray }

with Copier = BrowserCopier {}

view Page() {
  <main
    class="light {play.puzzle.season().name}"
    on.keydown={keys.press(event)}
    on.mount={double_clicks.stop_strays()}
  >
    <Header/>
    <Stage/>
    <Tray/>
    if commands.overlay == :level_map { <LevelMap on.close={commands.show(none)}/> }
    if commands.overlay == :help { <Help on.close={commands.show(none)}/> }
    if commands.overlay == :share and day_results.finish is some(finish) {
      <ShareSheet finish={finish} on.close={commands.show(none)}/>
    }
    // An open tooltip would take the Escape that's meant to stop a showing.
    if not showing.is_on { <tooltips.Tooltips/> }
  </main>
}
