// The level that's being played, and what the page has to say about the last thing that was tried.
import storage
import ./game { Move }
import ./levels { Level }
import ./progress { Progress }
import ./shelf
import ./sound
import ./visit { Visit }
import ./wall { Refusal }

live saved = storage.slot("lattice-wall", Progress {})
pub live progress = @saved.value

pub var level = @progress.level()
var visit = Visit(shelf.game_for(@level))
pub var refusal: Refusal? = none

pub live game = @visit.game
pub live can_undo = @visit.can_undo()
pub live is_solved = @game.is_solved()

pub fn open(level: Level) {
  @level = level
  @visit = Visit(shelf.game_for(level))
  @saved.change(it => it.last_level = level.name)
}

// These save only if there's something new to keep, since another tab may have this level too.
pub fn undo() {
  if not @can_undo { return }
  @visit.undo()
  shelf.keep(@level, @game)
}

pub fn restart() {
  was_under_way = @game.is_under_way()
  @visit.restart()
  if was_under_way { shelf.keep(@level, @game) }
}

// The count of a level's unfinished game, or 0 if it has none.
pub fn moves_so_far(level: Level) -> Size {
  if level != @level { return shelf.game_for(level).move_count() }
  if @is_solved { 0 } else { @game.move_count() }
}

pub fn make(move: Move) {
  if @is_solved { return }
  @refusal = none
  @visit.play(move) catch refusal {
    show_refusal(refusal)
    return
  }

  shelf.keep(@level, @game)
  match move {
    :swing(strip, _) => sound.notch(@game.wall.angles[strip])
    :shift(_, _) => sound.brace()
  }

  if @is_solved { finish(@level, @game.move_count()) }
}

fn finish(level: Level, moves: Size) {
  @saved.change(it => it.record(level, moves))
  sound.finish()
}

pub fn show_refusal(refusal: Refusal?) {
  if refusal is not none and refusal != @refusal { sound.refusal() }
  @refusal = refusal
}
