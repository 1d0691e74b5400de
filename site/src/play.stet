// The level that's being played, and what the page has to say about the last thing that was tried.
import ./game { Move }
import ./levels { Level }
import ./wall { Refusal }

pub var level = Level.first_fold
pub var game = Level.first_fold.new_game()
pub var refusal: Refusal? = none

pub live is_solved = @game.is_solved()

pub fn start(level: Level) {
  @level = level
  @game = level.new_game()
}

pub fn undo() { @game.undo() }

pub fn make(move: Move) {
  if @is_solved { return }
  @refusal = none
  @game.play(move) catch refusal { @refusal = refusal }
}

pub fn show_refusal(refusal: Refusal?) { @refusal = refusal }
