// An unfinished game as text. Only its moves are written, and they're played again to read it, so
// no text can give a wall or a count that the rules wouldn't.
import crc
import json { Json }
import ./game { Game, Move, is_unfinished, replayed }

data Kept { moves: List<Move>, checksum: u32 }
Kept is Json { is_saved = true }

pub fn text_of(game: Game) -> Text {
  moves = game.moves()
  json.encode(Kept { moves, checksum: checksum(game.restarted(), moves) })
}

// Returns none if the text is damaged, or isn't of a game that began at `start`.
pub fn game_in(text: Str, start: Game) -> Game? {
  require start.move_count() == 0
  claim if result is some(game) { game.restarted() == start and is_unfinished(game) }

  kept = try json.try_decode<Kept>(text)
  if kept.checksum != checksum(start, kept.moves) { return none }
  replayed(start, kept.moves)
}

pub proof fn comes_back_exactly(game: Game) {
  require is_unfinished(game)
  claim game_in(text_of(game), game.restarted()) == game
}

// Damage can leave other moves that are legal too, and so can a change to the level.
fn checksum(start: Game, moves: [Move]) -> u32 {
  cells = json.encode(start.wall.lattice.cells + start.wall.braces)
  angles = json.encode(start.wall.angles + start.goal.angles)
  crc.crc32(0, cells + angles + json.encode(moves))
}
