// Show me how: a solution that plays by itself, in front of the player's finished game. That game
// is left as it is, so it's back as soon as the showing ends.
import ./day_results
import ./diary
import ./game { Move }
import ./play
import ./solution { Solution }
import ./sound
import ./wall { Wall }

const time_to_point = 1s
const time_to_move = 1s

// A move is first pointed out on the wall before it, and then made. `number` counts from 1.
pub data Step { number: Size, move: Move, wall: Wall, is_made: Bool }

pub var step: Step? = none

pub live is_on = @step is not none
pub live is_offered = play.is_solved and play.game.move_count() > play.puzzle.par()

pub live next_move: Move? = if @step is some(step) and not step.is_made { step.move } else { none }

pub action start() {
  skip if running

  // A solution gives away all that the hints would, so a day notes it as one.
  claim if old play.puzzle is :day(day) { diary.note_hint(day) called }

  // Watching isn't finishing. It makes no move, and that note is all that it saves.
  claim play.make never called and diary.record never called
  claim never uses Storage.set except [diary.note_hint]

  day_results.note_hint()
  solution = Solution.of(play.puzzle)
  for at, move in solution.moves {
    @step = Step { number: at + 1, move, wall: solution.walls[at], is_made: false }
    await sleep(time_to_point)
    @step = Step { number: at + 1, move, wall: solution.walls[at + 1], is_made: true }
    sound.made(move, solution.walls[at + 1])
    await sleep(time_to_move)
  }

  @step = none
}

pub fn stop() {
  start.stop()
  @step = none
}
