// Tries every way to the goal that's no longer than a given number of moves.
import /site/src/game { Game }
import /site/src/solver { fingerprint, legal_shifts, legal_swings, moved }
import /site/src/wall { Wall }

pub fn can_finish(game: Game, moves: Int) -> Bool {
  var walls: List<Wall> = [game.wall], seen = Set.of([fingerprint(game.wall)])
  for moves_left in reverse 0..moves {
    var next = List<Wall>()
    for wall in walls {
      for move in legal_swings(wall) + legal_shifts(wall) {
        after = moved(copy wall, move)
        if after.angles == game.goal.angles { return true }
        if fewest_moves(after, game.goal) > moves_left or seen.has(fingerprint(after)) { continue }
        seen.add(fingerprint(after))
        next.push(after)
      }
    }

    walls = next
  }

  false
}

pub fn braces_to_move(wall: Wall, goal: Wall) -> Int {
  wall.braces.count(brace => wall.opening(brace) != goal.opening(brace))
}

// Each swing at most doubles how many different turns the strips have made.
fn fewest_moves(wall: Wall, goal: Wall) -> Int {
  var turns = Set.of([0]), swings = 0
  for strip, angle in wall.angles { turns.add(goal.angles[strip] - angle) }
  while (1 << swings) < turns.size { swings += 1 }
  braces_to_move(wall, goal) + swings
}
