// A plan that's kept between hints, so that following them never goes round in a circle.
import ./game { Move, wall_after }
import ./solver
import ./wall { Wall }

pub data Leg { move: Move, arrives_at: Wall }

// The route is empty if the solver finds no way.
pub fn route(wall: Wall, goal: Wall) -> List<Leg> {
  // A player who hasn't finished is never left without a next move.
  claim wall.angles == goal.angles or not result.is_empty()

  var legs = List<Leg>(), reached = wall
  for move in solver.plan(wall, goal) else [] {
    reached = solver.moved(reached, move)
    legs.push(Leg { move, arrives_at: reached })
  }

  legs
}

// Returns the one move that ends this leg from `wall`, if there is one. So a swing that's only
// partly made gives the rest of it.
pub fn Leg.move_from(self, wall: Wall) -> Move? {
  if wall.lattice != @arrives_at.lattice or wall == @arrives_at { return none }
  move: Move = match @move {
    :swing(strip, _) => :swing(strip, @arrives_at.angles[strip] - wall.angles[strip])
    :shift(_, _) => @move
  }

  after = wall_after(wall, move) catch _ { return none }
  if after == @arrives_at { move } else { none }
}
