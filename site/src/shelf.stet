// Keeps each level's unfinished game under a key of its own. So neither damage to one nor another
// tab's save can touch the other games, or the results.
import ./game { Game, stops_at_goal }
import ./kept { game_in, text_of }
import ./levels { Level }

// What the browser wouldn't take lasts until a reload.
var unsaved = Map<Level, Text?>()

// A level that has no game, or only a damaged one, is at its start.
pub fn game_for(level: Level) -> Game {
  claim stops_at_goal(result)

  start = level.new_game()
  text = @unsaved.get(level) else Storage.get(:local, key_for(level))
  game_in(text else return start, start) else start
}

pub fn keep(level: Level, game: Game) {
  text = if game.is_under_way() { some(text_of(game)) } else { none }
  if Storage.set(:local, key_for(level), text) {
    _ = @unsaved.swap_remove(level)
    return
  }

  // An older save mustn't come back in place of the game as it was left.
  _ = Storage.set(:local, key_for(level), none)
  @unsaved[level] = text
}

fn key_for(level: Level) -> Text { "lattice-wall-game/{level.name}" }
