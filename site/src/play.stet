// The puzzle that's open, and this tab's game of it. Nothing here saves a game, so the player's
// moves come by way of changes.stet, which does.
import ./bookmarks
import ./device
import ./game { Game, Move, stops_at_goal }
import ./puzzle { Puzzle }
import ./shelf
import ./visit { Visit }

pub var puzzle: Puzzle = if device.link() is :day(day) {
  :day(day)
} else {
  :level(bookmarks.level_to_load)
}

task stay_through_a_reload {
  restart on @puzzle

  bookmarks.set_own_level(@puzzle)
}

var visit = Visit(shelf.game_for(@puzzle))

pub live game = @visit.game
pub live can_undo = @visit.can_undo()
pub live is_solved = @game.is_solved()

pub fn open(puzzle: Puzzle) {
  @puzzle = puzzle
  @visit = Visit(shelf.game_for(puzzle))
}

// Puts another tab's game in place of this one's.
pub fn take_on(game: Game) {
  proved require stops_at_goal(game)

  @visit = Visit(game)
}

pub fn make(move: Move) { @visit.play(move) }

// Returns whether there was anything to take back.
pub fn undo() -> Bool {
  if not @can_undo { return false }
  @visit.undo()
  true
}

// Returns whether it cleared an unfinished game.
pub fn restart() -> Bool {
  was_under_way = @game.is_under_way()
  @visit.restart()
  was_under_way
}
