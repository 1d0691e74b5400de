// The player's changes to the game: a move, Undo and Restart. Each is saved as it's made.
import ./bookmarks
import ./complaints
import ./day_results
import ./diary
import ./following
import ./game { Move }
import ./level_results
import ./newcomer
import ./play
import ./puzzle { Puzzle }
import ./shelf
import ./sound

pub fn make(move: Move) {
  if play.is_solved or not change_and_save(() => try_move(move)) { return }
  sound.made(move, play.game.wall)
  if play.is_solved { finish(play.puzzle, play.game.move_count()) }
}

pub fn undo() { _ = change_and_save(() => play.undo()) }

pub fn restart() { _ = change_and_save(() => play.restart()) }

// `change` returns whether it left anything to save, and so does this. A tab that's asleep hears
// nothing of the others, so it catches up first, and drops the change if it had missed anything.
fn change_and_save(change: fn() -> Bool) -> Bool {
  if following.catch_up() { return false }
  shown = play.game
  if not change() { return false }
  newcomer.note_begun(play.puzzle)
  shelf.keep(play.puzzle, play.game, shown)
  bookmarks.set_last_level(play.puzzle)
  true
}

// Returns false if the move is refused.
fn try_move(move: Move) -> Bool {
  complaints.clear()
  play.make(move) catch refusal {
    complaints.show_refusal(refusal)
    return false
  }

  // A hint that couldn't be saved goes before the game that it helped.
  if play.puzzle is :day(day) { diary.save(day) }
  true
}

fn finish(puzzle: Puzzle, moves: Size) {
  match puzzle {
    :level(level) => level_results.record(level, moves)
    :day(day) => day_results.record(day, moves)
  }

  sound.finish()
}
