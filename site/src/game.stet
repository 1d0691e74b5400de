// One try at a level: the wall, the outline that it has to reach, and the moves so far.
import json { Json }
import ./lattice { Cell, Strip, links_are_shared }
import ./wall { Refusal, Wall, end_stop, has_room, stops_brace, stops_swing, swung }

pub type Move = swing(strip: Strip, turn: Int) | shift(brace: Size, to: Cell)
Move is Json

// `move` is the whole move, as it stood after its last adjustment.
data Step { before: Wall, move: Move }

pub type Game { pub readonly wall: Wall, pub readonly goal: Wall, steps: List<Step> }
  claim @wall.lattice == @goal.lattice
  claim every step in @steps { step.before.lattice == @wall.lattice }
  // No move or undo ever loses a brace, or finds a new one.
  claim @wall.braces.size == @goal.braces.size
  claim every step in @steps { step.before.braces.size == @wall.braces.size }
  // The count is honest: each step is one real move, however often it was adjusted.
  claim every at in 1..@steps.size { is_one_move(@steps[at - 1], @steps[at].before) }
  claim if @steps.last() is some(last) { is_one_move(last, @wall) }
  // A move that only adjusts the one before it is never counted.
  claim every at in 1..@steps.size { not adjusts(@steps[at].move, @steps[at - 1]) }

// Returns none if the goal's angles don't suit this wall.
pub fn Game.of(wall: Wall, goal_angles: [Int]) -> Game? {
  claim if result is some(game) {
    game.wall == wall and game.goal.angles == goal_angles and game.move_count() == 0
  }

  Game { wall, goal: try Wall.of(wall.lattice, goal_angles, wall.braces), steps: [] }
}

pub fn Game.move_count(self) -> Size { @steps.size }

pub fn Game.moves(self) -> List<Move> { @steps.map(step => step.move) }

// The braces may end up anywhere.
pub fn Game.is_solved(self) -> Bool {
  claim result == every strip, angle in @goal.angles { @wall.angles[strip] == angle }

  @wall.angles == @goal.angles
}

pub fn Game.is_under_way(self) -> Bool { @move_count() > 0 and not @is_solved() }

// Adjusting the last move is free, so a swing costs the same by keys as by one drag.
pub fn Game.play(edit self, move: Move) {
  claim succeeds == is_allowed(old @wall, move)
  claim if fails { identical(self, old self) } else { leads_to(old @wall, move, @wall) }
  claim if fails refusal { stops(refusal, old @wall, move) }
  claim @move_count() <= old @move_count() + 1
  claim @goal == old @goal and start_of(self) == start_of(old self)

  // No move of either kind bends a brace, wherever that was or now is.
  claim every brace in old @wall.braces { @wall.opening(brace) == (old @wall).opening(brace) }
  claim every brace in @wall.braces { @wall.opening(brace) == (old @wall).opening(brace) }

  // A move that's counted is the one that undo takes back.
  claim if @move_count() > old @move_count() { undone(self) == old self }

  before = @wall
  after = wall_after(before, move)
  if after == before { return }
  if @steps.last() is some(last) and adjusts(move, last) {
    if (last.move, move) is (:swing(first, _), :swing(second, _)) {
      proof links_are_shared(before.braces, first, second)
    }

    whole = Step { ..last, move: move_between(last.before, after, like: last.move) }
    _ = @steps.pop()
    if after != whole.before { @steps.push(whole) }
  } else {
    @steps.push(Step { before, move })
  }

  @wall = after
}

pub fn Game.undo(edit self) {
  claim @move_count() == max(old @move_count() - 1, 0)
  claim @goal == old @goal and start_of(self) == start_of(old self)
  claim if (old @steps).last() is some(last) {
    @wall == last.before and @steps + [last] == old @steps
  } else {
    identical(self, old self)
  }

  if @steps.pop() is some(step) { @wall = step.before }
}

// The move that leads to the wall that undo would put back.
pub fn Game.move_back(self) -> Move? {
  claim (result is none) == (@move_count() == 0)
  claim if result is some(move) {
    is_allowed(@wall, move) and leads_to(@wall, move, undone(self).wall)
  }

  last = try @steps.last()
  move_between(@wall, last.before, like: last.move)
}

// Moves the same strip or brace as `like` does, from where it is in one wall to where in the other.
fn move_between(from: Wall, to: Wall, like: Move) -> Move {
  match like {
    :swing(strip, _) => :swing(strip, to.angles[strip] - from.angles[strip])
    :shift(brace, _) => :shift(brace, to.braces[brace])
  }
}

pub fn Game.restarted(self) -> Game {
  claim result.wall == start_of(self) and result.goal == @goal and result.move_count() == 0

  Game { wall: copy (@steps.first()?.before else @wall), goal: copy @goal, steps: [] }
}

// Plays a game again from its start. Returns none unless each move is legal, counts as one, and
// leaves the game unfinished.
pub fn replayed(start: Game, moves: [Move]) -> Game? {
  require start.move_count() == 0
  claim if result is some(game) { is_told_by(game, start, moves) }

  // An unfinished game comes back exactly, with all that undo could take back.
  claim every original: Game {
    if is_told_by(original, start, moves) { result == original }
  }

  var game = start
  for made, move in moves {
    invariant game.restarted() == start and game.moves() == moves[..made]
    invariant stops_at_goal(game)
    invariant every original: Game {
      if is_told_by(original, start, moves) {
        game.steps == original.steps[..made] and game.wall == wall_at(original, made)
      }
    }

    prove every original: Game {
      if is_told_by(original, start, moves) {
        is_next_move(game, move, wall_at(original, made + 1))
      }
    }

    if not game.replay(move) { return none }
  }

  if game.is_solved() { none } else { game }
}

// Returns false unless the move is one that could have come next, and been counted.
fn Game.replay(edit self, move: Move) -> Bool {
  claim if result {
    @steps == old @steps + [Step { before: old @wall, move }] and not (old self).is_solved()
  }

  claim every after: Wall {
    if is_next_move(old self, move, after) { result and @wall == after }
  }

  claim @goal == old @goal

  // Such a turn is never legal, and could overflow an angle.
  if move is :swing(_, turn) and not (-2 * end_stop <= turn <= 2 * end_stop) { return false }
  if @is_solved() { return false }
  count = @move_count()
  @play(move) catch _ { return false }
  @move_count() == count + 1
}

// A claim can't call a method that edits, so it undoes a copy.
pub fn undone(take game: Game) -> Game {
  game.undo()
  game
}

// A drag's preview and the hints use this too, so they follow the same rules as a move.
pub fn wall_after(take wall: Wall, move: Move) -> Wall {
  claim succeeds == is_allowed(old wall, move)
  claim if succeeds { leads_to(old wall, move, result) }
  claim if fails refusal { stops(refusal, old wall, move) }

  match move {
    :swing(strip, turn) => wall.swing(strip, turn)
    :shift(brace, to) => wall.move_brace(brace, to)
  }

  wall
}

fn adjusts(move: Move, last: Step) -> Bool {
  match (last.move, move) {
    (:swing(first, _), :swing(second, _)) => last.before.linked_to(first).has(second)
    (:shift(first, _), :shift(second, _)) => first == second
    else => false
  }
}

// Par earns three stars, up to three moves more earn two, and any finish earns one.
pub fn stars_for(moves: Size, par: Size) -> Int {
  if moves <= par { 3 } else if moves <= par + 3 { 2 } else { 1 }
}

pub spec fn is_allowed(wall: Wall, move: Move) -> Bool {
  match move {
    :swing(strip, turn) => strip < wall.angles.size and has_room(wall, strip, turn)
    :shift(brace, to) =>
      brace < wall.braces.size and wall.lattice.cells.has(to) and not wall.braces.has(to)
  }
}

spec fn stops(refusal: Refusal, wall: Wall, move: Move) -> Bool {
  match move {
    :swing(strip, turn) => stops_swing(refusal, wall, strip, turn)
    :shift(brace, to) => stops_brace(refusal, wall, brace, to)
  }
}

pub spec fn leads_to(before: Wall, move: Move, after: Wall) -> Bool {
  match move {
    :swing(strip, turn) => is_swing(before, strip, turn, after)
    :shift(brace, to) => is_shift(before, brace, to, after)
  }
}

// The linked strips have turned, and nothing else has changed.
spec fn is_swing(before: Wall, strip: Strip, turn: Int, after: Wall) -> Bool {
  after.lattice == before.lattice
    and after.braces == before.braces
    and every other, angle in after.angles { angle == swung(before, strip, turn, other) }
}

// One brace has gone to another diamond, and nothing else has changed.
spec fn is_shift(before: Wall, brace: Size, to: Cell, after: Wall) -> Bool {
  after.lattice == before.lattice
    and after.angles == before.angles
    and after.braces.size == before.braces.size
    and every other, cell in after.braces {
      cell == (if other == brace { to } else { before.braces[other] })
    }
}

spec fn is_one_move(step: Step, after: Wall) -> Bool {
  after != step.before
    and is_allowed(step.before, step.move)
    and leads_to(step.before, step.move, after)
}

// No move was made after the goal was reached.
pub spec fn stops_at_goal(game: Game) -> Bool {
  every step in game.steps { step.before.angles != game.goal.angles }
}

pub spec fn is_unfinished(game: Game) -> Bool { stops_at_goal(game) and not game.is_solved() }

// This is an unfinished game that went from `start` by exactly these moves.
spec fn is_told_by(game: Game, start: Game, moves: [Move]) -> Bool {
  game.restarted() == start and game.moves() == moves and is_unfinished(game)
}

spec fn is_next_move(game: Game, move: Move, after: Wall) -> Bool {
  not game.is_solved()
    and is_one_move(Step { before: game.wall, move }, after)
    and not (game.steps.last() is some(last) and adjusts(move, last))
}

// The wall as it stood once this many of the game's moves had been made.
spec fn wall_at(game: Game, made: Int) -> Wall {
  if game.steps.get(made) is some(step) { step.before } else { game.wall }
}

spec fn start_of(game: Game) -> Wall {
  if game.steps.first() is some(first) { first.before } else { game.wall }
}
