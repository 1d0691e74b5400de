// The year's levels, each with a picture of its outline, its best result and any game that's under
// way.
import widgets/dialog
import ./commands
import ./framing { camera_for }
import ./geometry { pose_of }
import ./levels { Level, Season }
import ./play
import ./stars { Stars }
import ./wall_view { diamond }

pub view LevelMap(on.close) {
  <dialog.Dialog class="map" aria-label="Levels" on.close={on.close()}>
    <header>
      <hgroup>
        <h2>"A year on the steppe"</h2>
        <p id="total">"{play.progress.total_stars()} of {3 * Level.all.size} stars"</p>
      </hgroup>
      <button on.click={on.close()}>"Close"</button>
    </header>
    <div class="year">
      for season in Season.all {
        <section class={season.name}>
          <h3>{season.name}</h3>
          for level in Level.all if level.season == season {
            <Tile
              level={level}
              on.choose={
                commands.open(:level(level))
                on.close()
              }
            />
          }
        </section>
      }
    </div>
  </dialog.Dialog>
}

view Tile(level: Level, on.choose) {
  live goal = level.new_game().goal
  live pose = pose_of(@goal)
  live size = @pose.extent
  var moves_so_far = play.moves_so_far(:level(level))

  <button
    id="level-{level.number()}"
    class="plain tile"
    aria-current={if play.puzzle == :level(level) { "true" }}
    autofocus={play.puzzle == :level(level)}
    on.click={on.choose()}
  >
    <svg
      viewBox="{-@size.width / 2 - 10} {-@size.height - 10} {@size.width + 20} {@size.height + 20}"
      aria-hidden="true"
    >
      for cell in @goal.lattice.cells key cell { <polygon points={diamond(@pose, cell)}/> }
    </svg>
    <strong>"{level.number()}. {level.title}"</strong>
    <Stars earned={play.progress.stars(level)}/>
    <small>
      if play.progress.best(level) is some(best) {
        "Best {best}, par {level.par}"
      } else {
        "Par {level.par}"
      }
    </small>
    if @moves_so_far > 0 {
      <span class="kept">"{@moves_so_far.with_noun("move", "moves")} so far"</span>
    }
  </button>
}
