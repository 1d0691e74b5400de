// Keeps each puzzle's unfinished game under a key of its own. So neither damage to one nor another
// tab's save can touch the other games, or the results.
import ./game { Game, stops_at_goal }
import ./kept { game_in, text_of }
import ./puzzle { Puzzle }

pub const prefix = "lattice-wall-game/"
const trial_key = "lattice-wall-room"

// No move adds this many bytes to a game's text.
const room_for_a_move = 100

// The games that this tab keeps for itself, since the browser hasn't got them. They last until a
// reload, or until this tab saves or follows again.
var unsaved = Map<Puzzle, Text?>()

// A puzzle that has no game, or only a damaged one, is at its start.
pub fn game_for(puzzle: Puzzle) -> Game {
  claim stops_at_goal(result)

  game_from(@unsaved.get(puzzle) else Storage.get(:local, key_for(puzzle)), puzzle)
}

// The count of a puzzle's unfinished game, or 0 if it has none.
pub fn moves_so_far(puzzle: Puzzle) -> Size { game_for(puzzle).move_count() }

type Course = follow | follow_if_there_is_room | keep_own

// Whether a tab follows what's saved, or keeps its own game. While the browser can't save, each tab
// keeps its own.
table course_for(is_unsaved: Bool, has_own_game: Bool, has_saved_game: Bool) -> Course {
  // Once there's room again, the first tab to save leads.
  true  | _    | false => :keep_own
  true  | _    | true  => :follow_if_there_is_room
  // The game has gone. Another tab's failed save does that too, and mustn't pass for a Restart.
  false | true | false => :follow_if_there_is_room
  false | _    | _     => :follow
}

// Settles whether this tab follows or keeps the game that it shows, and notes that in `unsaved`.
// Returns the game to take on, if it follows and that's a different one.
pub fn reconcile(puzzle: Puzzle, shown: Game) -> Game? {
  claim if result is some(game) { stops_at_goal(game) }

  own = text_to_keep(shown)
  saved = Storage.get(:local, key_for(puzzle))
  follows = match course_for(@unsaved.has(puzzle), own is not none, saved is not none) {
    :follow => true
    :follow_if_there_is_room => write_trial(own)
    :keep_own => false
  }

  if follows {
    _ = @unsaved.swap_remove(puzzle)
    different_game(saved, puzzle, own)
  } else {
    @unsaved[puzzle] = own
    none
  }
}

// The game that's saved, unless it's the same as this tab's. Damaged text can read as the same too.
fn different_game(saved: Text?, puzzle: Puzzle, own: Text?) -> Game? {
  if saved == own { return none }
  game = game_from(saved, puzzle)
  if text_to_keep(game) == own { none } else { game }
}

// `shown` is the game that this tab had before the change.
pub fn keep(puzzle: Puzzle, game: Game, shown: Game) {
  claim before Storage.set(_, key, _) { key == key_for(puzzle) }

  // It looks first, and never replaces or removes a game that this tab wasn't showing.
  claim before Storage.set(area, key, _) {
    last Storage.get(area, key) returned saved and has_no_other_game(saved, puzzle, shown)
  }

  text = text_to_keep(game)
  saved = game_from(Storage.get(:local, key_for(puzzle)), puzzle)
  may_replace = saved.move_count() == 0 or saved == shown
  if may_replace and write_or_remove(key_for(puzzle), text) {
    _ = @unsaved.swap_remove(puzzle)
  } else {
    @unsaved[puzzle] = text
  }
}

// Returns whether the browser took the text. If not, the older save goes, so that it can't come
// back in place of the game as it was left.
fn write_or_remove(key: Str, text: Text?) -> Bool {
  was_taken = Storage.set(:local, key, text)
  if not was_taken { _ = Storage.set(:local, key, none) }
  was_taken
}

fn text_to_keep(game: Game) -> Text? {
  if game.is_under_way() { text_of(game) } else { none }
}

fn game_from(text: Text?, puzzle: Puzzle) -> Game {
  start = puzzle.new_game()
  game_in(text else return start, start) else start
}

// Returns whether the browser has room for this game and a move more, which only writing can tell.
fn write_trial(text: Text?) -> Bool {
  claim before Storage.set(_, key, _) { key == trial_key }

  has_room = Storage.set(:local, trial_key, (text else "") + " ".repeat(room_for_a_move))
  _ = Storage.set(:local, trial_key, none)
  has_room
}

spec fn has_no_other_game(saved: Text?, puzzle: Puzzle, shown: Game) -> Bool {
  if saved is some(text) and game_in(text, puzzle.new_game()) is some(game) {
    game == shown or game.move_count() == 0
  }
}

pub fn key_for(puzzle: Puzzle) -> Text { "{prefix}{puzzle.name()}" }

pub proof fn no_key_is_shared(one: Puzzle, other: Puzzle) {
  claim one == other or key_for(one) != key_for(other)
}
