// Today's wall and the year's levels, each with a picture of its outline, its best result and any
// game that's under way.
import widgets/dialog
import ./best { stars_of }
import ./calendar { Calendar }
import ./commands
import ./day { Day, first_number, last_number }
import ./device
import ./diary
import ./framing { camera_for }
import ./geometry { pose_of }
import ./level_results
import ./levels { Level, Season }
import ./play
import ./puzzle { Puzzle }
import ./shelf
import ./stars { Stars }
import ./wall_view { diamond }
import ./words

pub view LevelMap(on.close) {
  var today = device.today()

  // One long wait would miss midnight if the device slept, or its clock was changed.
  task follow_the_date {
    loop {
      await sleep(1s)
      @today = device.today()
    }
  }

  fn choose(puzzle: Puzzle) {
    commands.open(puzzle)
    on.close()
  }

  <dialog.Dialog class="map" aria-label="Levels" on.close={on.close()}>
    <header>
      <hgroup>
        <h2>"A year on the steppe"</h2>
        <p id="total">"{level_results.progress.total_stars()} of {3 * Level.all.size} stars"</p>
      </hgroup>
      <button on.click={on.close()}>"Close"</button>
    </header>
    <div class="walls">
      <div class="daily">
        if Day.on(@today) is some(day) {
          <TodayTile key={day} day={day} on.choose={choose(:day(day))}/>
        } else {
          <p>"There's no wall for this device's date. The daily walls run from 2027 to 2099."</p>
        }
      </div>
      <div class="year">
        for season in Season.all {
          <section class={season.name}>
            <h3>{season.name}</h3>
            for level in Level.all if level.season == season {
              <Tile level={level} on.choose={choose(:level(level))}/>
            }
          </section>
        }
      </div>
      if @today.day_number() >= first_number {
        <Calendar
          latest={Day { number: min(@today.day_number(), last_number) }}
          on.choose={choose(:day(value))}
        />
      }
    </div>
  </dialog.Dialog>
}

view Tile(level: Level, on.choose) {
  var moves_so_far = shelf.moves_so_far(:level(level))

  <button
    id="level-{level.number()}"
    class="plain tile"
    aria-current={if play.puzzle == :level(level) { "true" }}
    autofocus={play.puzzle == :level(level)}
    on.click={on.choose()}
  >
    <Picture puzzle={:level(level)}/>
    <strong>"{level.number()}. {level.title}"</strong>
    <Stars earned={level_results.progress.stars(level)}/>
    <small>
      if level_results.progress.best(level) is some(best) {
        "Best {best}, par {level.par}"
      } else {
        "Par {level.par}"
      }
    </small>
    <KeptMark moves={@moves_so_far}/>
  </button>
}

view TodayTile(day: Day, on.choose) {
  var best = diary.best_of(day)
  var streak = diary.streak_on(day.date())
  var moves_so_far = shelf.moves_so_far(:day(day))

  <button
    id="today"
    class="plain today {day.season().name}"
    aria-current={if play.puzzle == :day(day) { "true" }}
    autofocus={play.puzzle is :day(open) and open.number >= day.number}
    on.click={on.choose()}
  >
    <Picture puzzle={:day(day)}/>
    <span class="facts">
      <span class="heading"><strong>"Today"</strong><Stars earned={stars_of(@best, day)}/></span>
      <span id="today-date">{words.title(:day(day))}</span>
      <span>
        <span id="today-par">"Par {day.par()}"</span>" · "<b id="streak">"Streak {@streak}"</b>
      </span>
      if @best is not none { <small>{words.describe_best(@best)}</small> }
      <KeptMark moves={@moves_so_far}/>
    </span>
  </button>
}

view KeptMark(moves: Size) {
  if moves > 0 { <span class="kept">{words.so_far(moves)}</span> }
}

view Picture(puzzle: Puzzle) {
  live goal = puzzle.new_game().goal
  live pose = pose_of(@goal)
  live size = @pose.extent

  <svg
    viewBox="{-@size.width / 2 - 10} {-@size.height - 10} {@size.width + 20} {@size.height + 20}"
    aria-hidden="true"
  >
    for cell in @goal.lattice.cells key cell { <polygon points={diamond(@pose, cell)}/> }
  </svg>
}
