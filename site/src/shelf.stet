// Keeps each puzzle's unfinished game under a key of its own. So neither damage to one nor another
// tab's save can touch the other games, or the results.
import ./game { Game, stops_at_goal }
import ./kept { game_in, text_of }
import ./puzzle { Puzzle }

pub const prefix = "lattice-wall-game/"
const trial_key = "lattice-wall-room"

// No move adds this many bytes to a game's text.
const room_for_a_move = 100

// What the browser wouldn't take lasts until a reload.
var unsaved = Map<Puzzle, Text?>()

// A puzzle that has no game, or only a damaged one, is at its start.
pub fn game_for(puzzle: Puzzle) -> Game {
  claim stops_at_goal(result)

  game_from(@unsaved.get(puzzle) else Storage.get(:local, key_for(puzzle)), puzzle)
}

// The count of a puzzle's unfinished game, or 0 if it has none.
pub fn moves_so_far(puzzle: Puzzle) -> Size { game_for(puzzle).move_count() }

// What another tab has left in place of the game that this one shows, if anything. While the
// browser can't save, each tab keeps its own.
pub fn newer_game(puzzle: Puzzle, shown: Game) -> Game? {
  claim if result is some(game) { stops_at_goal(game) }

  own = text_to_keep(shown)
  saved = Storage.get(:local, key_for(puzzle))
  if @unsaved.has(puzzle) {
    if saved is none or not has_room_for(own) { return none }
    _ = @unsaved.swap_remove(puzzle)
  }

  if saved == own { return none }

  // Another tab's failed save removes the game too, and mustn't pass for a Restart.
  if saved is none and not has_room_for(own) {
    @unsaved[puzzle] = own
    return none
  }

  game = game_from(saved, puzzle)
  if text_to_keep(game) == own { none } else { game }
}

// `shown` is the game that this tab had before the change.
pub fn keep(puzzle: Puzzle, game: Game, shown: Game) {
  claim before Storage.set(_, key, _) { key == key_for(puzzle) }

  // It looks first, and never replaces or removes a game that this tab wasn't showing.
  claim before Storage.set(area, key, _) {
    last Storage.get(area, key) returned saved and has_no_other_game(saved, puzzle, shown)
  }

  text = text_to_keep(game)
  @unsaved[puzzle] = text
  saved = game_from(Storage.get(:local, key_for(puzzle)), puzzle)
  if saved.move_count() > 0 and saved != shown { return }
  if Storage.set(:local, key_for(puzzle), text) {
    _ = @unsaved.swap_remove(puzzle)
  } else {
    // An older save mustn't come back in place of the game as it was left.
    _ = Storage.set(:local, key_for(puzzle), none)
  }
}

fn text_to_keep(game: Game) -> Text? {
  if game.is_under_way() { text_of(game) } else { none }
}

fn game_from(text: Text?, puzzle: Puzzle) -> Game {
  start = puzzle.new_game()
  game_in(text else return start, start) else start
}

// Whether the browser would take this game, and a move more. Only trying can tell.
fn has_room_for(text: Text?) -> Bool {
  claim before Storage.set(_, key, _) { key == trial_key }

  has_room = Storage.set(:local, trial_key, (text else "") + " ".repeat(room_for_a_move))
  _ = Storage.set(:local, trial_key, none)
  has_room
}

spec fn has_no_other_game(saved: Text?, puzzle: Puzzle, shown: Game) -> Bool {
  if saved is some(text) and game_in(text, puzzle.new_game()) is some(game) {
    game == shown or game.move_count() == 0
  }
}

pub fn key_for(puzzle: Puzzle) -> Text { "{prefix}{puzzle.name()}" }

pub proof fn no_key_is_shared(one: Puzzle, other: Puzzle) {
  claim one == other or key_for(one) != key_for(other)
}
