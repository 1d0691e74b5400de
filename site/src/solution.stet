// A shortest way from a puzzle's start to its outline, for the player to watch.
import ./game { Move, is_allowed, leads_to }
import ./puzzle { Puzzle }
import ./solver
import ./wall { Wall }

// Each move is made on the wall at its own position, and leads to the next one.
pub type Solution { pub readonly moves: List<Move>, pub readonly walls: List<Wall> }
  claim @walls.size == @moves.size + 1
  claim every at, move in @moves {
    is_allowed(@walls[at], move) and leads_to(@walls[at], move, @walls[at + 1])
  }

// The solver may miss the shortest way from a tangle, but tests show that it finds one from every
// start.
pub fn Solution.of(puzzle: Puzzle) -> Solution {
  claim result.moves.size == puzzle.par()
  claim result.walls[0] == puzzle.new_game().wall
  claim result.walls[puzzle.par()].angles == puzzle.new_game().goal.angles

  start = puzzle.new_game()
  moves = solver.plan(start.wall, start.goal) else panic("The solver finds no way from a start.")
  var walls: List<Wall> = [start.wall]
  for at, move in moves { walls.push(solver.moved(copy walls[at], move)) }
  if moves.size != puzzle.par() or walls[moves.size].angles != start.goal.angles {
    panic("The solver's way doesn't reach the outline in par.")
  }

  Solution { moves, walls }
}
