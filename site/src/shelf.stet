// Keeps each puzzle's unfinished game under a key of its own. So neither damage to one nor another
// tab's save can touch the other games, or the results.
import ./game { Game, stops_at_goal }
import ./kept { game_in, text_of }
import ./puzzle { Puzzle }

// What the browser wouldn't take lasts until a reload.
var unsaved = Map<Puzzle, Text?>()

// A puzzle that has no game, or only a damaged one, is at its start.
pub fn game_for(puzzle: Puzzle) -> Game {
  claim stops_at_goal(result)

  start = puzzle.new_game()
  text = @unsaved.get(puzzle) else Storage.get(:local, key_for(puzzle))
  game_in(text else return start, start) else start
}

// `shown` is the game that this tab had before the change.
pub fn keep(puzzle: Puzzle, game: Game, shown: Game) {
  claim before Storage.set(_, key, _) { key == key_for(puzzle) }

  // It looks first, and never replaces or removes a game that this tab wasn't showing.
  claim before Storage.set(area, key, _) {
    last Storage.get(area, key) returned saved and has_no_other_game(saved, puzzle, shown)
  }

  text = if game.is_under_way() { some(text_of(game)) } else { none }
  if Storage.set(:local, key_for(puzzle), text) {
    _ = @unsaved.swap_remove(puzzle)
    return
  }

  // An older save mustn't come back in place of the game as it was left.
  _ = Storage.set(:local, key_for(puzzle), none)
  @unsaved[puzzle] = text
}

spec fn has_no_other_game(saved: Text?, puzzle: Puzzle, shown: Game) -> Bool {
  if saved is some(text) and game_in(text, puzzle.new_game()) is some(game) {
    game == shown or game.move_count() == 0
  }
}

pub fn key_for(puzzle: Puzzle) -> Text { "lattice-wall-game/{puzzle.name()}" }

pub proof fn no_key_is_shared(one: Puzzle, other: Puzzle) {
  claim one == other or key_for(one) != key_for(other)
}
