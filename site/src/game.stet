// One try at a level: the wall, the outline that it has to reach, and the moves so far.
import ./lattice { Cell, Strip }
import ./wall { Wall }

pub type Move = swing(strip: Strip, turn: Int) | shift(brace: Size, to: Cell)

data Step { before: Wall, move: Move }

pub type Game { pub readonly wall: Wall, pub readonly goal: Wall, steps: List<Step> }
  claim @wall.lattice == @goal.lattice
  claim every step in @steps { step.before.lattice == @wall.lattice }
  // No move or undo ever loses a brace, or finds a new one.
  claim @wall.braces.size == @goal.braces.size
  claim every step in @steps { step.before.braces.size == @wall.braces.size }

// Returns none if the goal's angles don't suit this wall.
pub fn Game.of(wall: Wall, goal_angles: [Int]) -> Game? {
  Game { wall, goal: try Wall.of(wall.lattice, goal_angles, wall.braces), steps: [] }
}

pub fn Game.move_count(self) -> Size { @steps.size }

// The braces may end up anywhere.
pub fn Game.is_solved(self) -> Bool { @wall.angles == @goal.angles }

// Adjusting the last move is free, so a swing costs the same by keys as by one drag.
pub fn Game.play(edit self, move: Move) {
  claim if fails { identical(self, old self) }
  claim @move_count() <= old @move_count() + 1
  claim @goal == old @goal

  before = @wall
  after = wall_after(before, move)
  if after == before { return }
  if @steps.last() is some(last) and adjusts(move, last) {
    if after == last.before { _ = @steps.pop() }
  } else {
    @steps.push(Step { before, move })
  }

  @wall = after
}

pub fn Game.undo(edit self) {
  claim @move_count() == max(old @move_count() - 1, 0)
  claim @goal == old @goal

  if @steps.pop() is some(step) { @wall = step.before }
}

pub fn wall_after(take wall: Wall, move: Move) -> Wall {
  match move {
    :swing(strip, turn) => wall.swing(strip, turn)
    :shift(brace, to) => wall.move_brace(brace, to)
  }

  wall
}

fn adjusts(move: Move, last: Step) -> Bool {
  match (last.move, move) {
    (:swing(first, _), :swing(second, _)) => last.before.linked_to(first).has(second)
    (:shift(first, _), :shift(second, _)) => first == second
    else => false
  }
}

// Par earns three stars, up to three moves more earn two, and any finish earns one.
pub fn stars_for(moves: Size, par: Size) -> Int {
  if moves <= par { 3 } else if moves <= par + 3 { 2 } else { 1 }
}
