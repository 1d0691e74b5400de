// A plan that's kept between hints, so that following them never goes round in a circle.
import ./game { Game, Move, wall_after }
import ./solver
import ./wall { Wall }

pub data Leg { move: Move, arrives_at: Wall }

// Where the solver finds no way, the route retraces the player's moves until it does.
pub fn route(take game: Game) -> List<Leg> {
  // A player who hasn't finished is never left without a next move.
  claim (old game).is_solved() or not result.is_empty()

  var way_back = List<Leg>()
  loop {
    invariant game == old game or not way_back.is_empty()

    if solver.plan(game.wall, game.goal) is some(moves) {
      return way_back + legs_of(game.wall, moves)
    }

    move = game.move_back() else panic("The solver finds no way from a level's start.")
    game.undo()
    way_back.push(Leg { move, arrives_at: game.wall })
  }
}

fn legs_of(wall: Wall, moves: [Move]) -> List<Leg> {
  claim result.size == moves.size

  var legs = List<Leg>(), reached = wall
  for move in moves {
    reached = solver.moved(reached, move)
    legs.push(Leg { move, arrives_at: reached })
  }

  legs
}

// Returns the one move that ends this leg from `wall`, if there is one. So a swing that's only
// partly made gives the rest of it.
pub fn Leg.move_from(self, wall: Wall) -> Move? {
  if wall.lattice != @arrives_at.lattice or wall == @arrives_at { return none }
  move: Move = match @move {
    :swing(strip, _) => :swing(strip, @arrives_at.angles[strip] - wall.angles[strip])
    :shift(_, _) => @move
  }

  after = wall_after(wall, move) catch _ { return none }
  if after == @arrives_at { move } else { none }
}
