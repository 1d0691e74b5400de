// Checks par by trying every shorter way. The search has its own model of the moves, which shares
// no code with the game or the solver, and the last tests here check that it misses none.
import random
import ./daily { game_on }
import ./game { Move, wall_after }
import ./helpers/dates { first_round }
import ./lattice { Cell }
import ./wall { Wall }

// Bit n of `braced` is set if diamond n has a brace.
data Position { angles: [i8; 10], braced: Int }

data Board { strip_count: Int, cells: List<Cell>, hinges: List<Cell>, goal: [i8; 10] }

fn position_of(wall: Wall) -> Position {
  var position = Position { angles: [0; 10], braced: 0 }
  for strip, angle in wall.angles { position.angles[strip] = i8(angle) }
  for at, cell in wall.lattice.cells {
    if wall.braces.has(cell) { position.braced += 1 << at }
  }

  position
}

fn board_of(goal: Wall) -> Board {
  Board {
    strip_count: goal.angles.size,
    cells: goal.lattice.cells,
    hinges: goal.lattice.cells + goal.lattice.half_cells,
    goal: position_of(goal).angles,
  }
}

fn has_bit(bits: Int, at: Int) -> Bool { ((bits >> at) & 1) == 1 }

// Gives each strip the lowest number of any that it's linked to.
fn Board.groups(self, braced: Int) -> List<Int> {
  var groups = List.filled_by(@strip_count, strip => strip)
  for at, cell in @cells {
    if not has_bit(braced, at) { continue }
    low = min(groups[cell.rising], groups[cell.falling])
    high = max(groups[cell.rising], groups[cell.falling])
    for edit group in groups {
      if group == high { group = low }
    }
  }

  groups
}

fn Board.is_sound(self, angles: [i8]) -> Bool {
  angles.all(angle => -11 <= angle <= 11)
    and @hinges.all(cell => 0 < angles[cell.falling] - angles[cell.rising] < 12)
}

fn Board.one_move_from(self, from: Position) -> List<Position> {
  var found = List<Position>()
  groups = @groups(from.braced)
  for group in 0..@strip_count {
    if groups[group] != group { continue }
    for direction in [i8(-1), 1] {
      var next = from
      loop {
        for strip in 0..@strip_count {
          if groups[strip] == group { next.angles[strip] += direction }
        }

        if not @is_sound(next.angles) { break }
        found.push(next)
      }
    }
  }

  for lifted in 0..@cells.size {
    if not has_bit(from.braced, lifted) { continue }
    for placed in 0..@cells.size {
      if has_bit(from.braced, placed) { continue }
      found.push(Position { ..from, braced: from.braced - (1 << lifted) + (1 << placed) })
    }
  }

  found
}

// No way to the goal is shorter than this. A brace that holds the wrong angle has to move, and n
// swings can turn the strips by at most 2^n different amounts, one of which is nothing.
fn Board.fewest_possible(self, from: Position) -> Int {
  var moves = 0
  for at, cell in @cells {
    if not has_bit(from.braced, at) { continue }
    opening = from.angles[cell.falling] - from.angles[cell.rising]
    if opening != @goal[cell.falling] - @goal[cell.rising] { moves += 1 }
  }

  var amounts = u64(1) << 22
  for strip in 0..@strip_count {
    amounts |= u64(1) << (22 + @goal[strip] - from.angles[strip])
  }

  var swings = 0
  while (1 << swings) < amounts.count_ones() { swings += 1 }
  moves + swings
}

// `tried` has the most moves that have turned out to be too few from each position.
fn Board.can_finish(self, from: Position, moves: Int, edit tried: Map<Position, Int>) -> Bool {
  if from.angles == @goal { return true }
  if @fewest_possible(from) > moves or (tried.get(from) else 0) >= moves { return false }
  for next in @one_move_from(from) {
    if @can_finish(next, moves - 1, edit tried) { return true }
  }

  tried[from] = moves
  false
}

fn expect_par(game: Game, par: Size) {
  (board, start) = (board_of(game.goal), position_of(game.wall))
  var tried = Map<Position, Int>()
  expect not board.can_finish(start, par - 1, edit tried)
  expect board.can_finish(start, par, edit tried)
}

test "no herder does it better: each level can be done in par, and in no fewer moves" {
  set_time_limit(180s)
  level = each(Level.all)
  expect_par(level.new_game(), level.par)
}

test "each day's wall can be done in par, and in no fewer moves" {
  set_time_limit(180s)
  day = each(first_round())
  expect_par(game_on(day), day.par())
}

// Finds the game's moves by offering it every swing and every shift.
fn walls_one_move_from(wall: Wall) -> List<Wall> {
  var moves = List<Move>(), walls = List<Wall>()
  for strip in 0..wall.angles.size {
    for turn in -22..=22 { moves.push(:swing(strip, turn)) }
  }

  for brace in 0..wall.braces.size {
    for cell in wall.lattice.cells { moves.push(:shift(brace, cell)) }
  }

  for move in moves {
    after = wall_after(wall, move) catch _ { continue }
    if after != wall { walls.push(after) }
  }

  walls
}

fn expect_same_moves(game: Game, seed: Int) {
  var dice = random.new(seed), wall = game.wall
  board = board_of(game.goal)
  expect board.fewest_possible(position_of(game.goal)) == 0
  for _ in 0..8 {
    (here, walls) = (position_of(wall), walls_one_move_from(wall))
    next = board.one_move_from(here)
    expect Set.of(next) == Set.of(walls.map(position_of))

    // A bound that's zero at the goal, and falls by at most one with each move, is never too high.
    expect next.all(there => board.fewest_possible(there) >= board.fewest_possible(here) - 1)
    wall = walls[dice.below(walls.size)]
  }
}

test "the search has just the game's moves, and never gives up too soon" (level: Level, seed: u16) {
  expect_same_moves(level.new_game(), seed)
}

test "that holds of the search on every day's wall too" {
  day = each(first_round())
  expect_same_moves(game_on(day), day.number)
}
