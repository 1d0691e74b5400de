// The level that's being played, and what the page has to say about the last thing that was tried.
import storage
import ./game { Move }
import ./levels { Level }
import ./progress { Progress }
import ./sound
import ./wall { Refusal }

live saved = storage.slot("lattice-wall", Progress {})
pub live progress = @saved.value

pub var level = @progress.level()
pub var game = @level.new_game()
pub var refusal: Refusal? = none

pub live is_solved = @game.is_solved()

pub fn start(level: Level) {
  @level = level
  @game = level.new_game()
  @saved.change(it => it.last_level = level.name)
}

pub fn undo() { @game.undo() }

pub fn make(move: Move) {
  if @is_solved { return }
  @refusal = none
  @game.play(move) catch refusal {
    show_refusal(refusal)
    return
  }

  match move {
    :swing(strip, _) => sound.notch(@game.wall.angles[strip])
    :shift(_, _) => sound.brace()
  }

  if @is_solved { finish(@level, @game.move_count()) }
}

fn finish(level: Level, moves: Size) {
  @saved.change(it => it.record(level, moves))
  sound.finish()
}

pub fn show_refusal(refusal: Refusal?) {
  if refusal is not none and refusal != @refusal { sound.refusal() }
  @refusal = refusal
}
