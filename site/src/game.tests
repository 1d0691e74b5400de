import ./sketch { wall_from }

// The strips are 0 to 2 and 3 to 5. The braces join 1 to 3 and 1 to 4.
fn small_game() -> Game {
  wall = wall_from("X o\n X\no o", [-3, -3, -3, 3, 3, 3]) else panic("The sketch is unsound.")
  Game.of(wall, [-4, -2, -3, 4, 4, 3]) else panic("The goal is unsound.")
}

test "a game is solved when every strip has its angle" {
  var game = small_game()
  game.play(:swing(4, 1))
  expect not game.is_solved()
  game.play(:swing(0, -1))
  expect game.is_solved() and game.move_count() == 2
}

test "swinging the same linked strips again is part of the same move" {
  var game = small_game()
  game.play(:swing(3, 1))
  game.play(:swing(4, 1))
  expect game.move_count() == 1
  game.play(:swing(1, -2))
  expect game == small_game()
}

test "moving the same brace again is part of the same move, but moving another isn't" {
  var game = small_game()
  game.play(:shift(0, Cell { rising: 0, falling: 4 }))
  game.play(:shift(0, Cell { rising: 2, falling: 4 }))
  expect game.move_count() == 1
  game.play(:shift(1, Cell { rising: 0, falling: 4 }))
  expect game.move_count() == 2
  game.undo()
  game.undo()
  expect game == small_game()
}

test "a refused swing, a swing of nothing and an early undo cost nothing" {
  var game = small_game()
  expect game.play(:swing(0, 9)) fails Refusal.inside_out(_)
  game.play(:swing(0, 0))
  game.undo()
  expect game == small_game()
}

expect [4, 5, 6, 8, 9].map(moves => stars_for(moves, 5)) == [3, 3, 2, 2, 1]

type SmallStrip = Int where 0 <= it <= 5
type SmallTurn = Int where -3 <= it <= 3
type CellNumber = Int where 0 <= it <= 4
type Attempt = swing(SmallStrip, SmallTurn) | shift(is_first: Bool, CellNumber) | undo

fn is_one_move_apart(from: Wall, to: Wall) -> Bool {
  for strip in 0..6 {
    turn = to.angles[strip] - from.angles[strip]
    if turn != 0 { return wall_after(from, :swing(strip, turn)) == to }
  }

  from.braces[0] != to.braces[0] and from.braces[1] == to.braces[1]
    or from.braces[0] == to.braces[0] and from.braces[1] != to.braces[1]
}

test "the count is honest: that many single moves lead here from the start" (tries: List<Attempt>) {
  var game = small_game()
  cells = small_game().wall.lattice.cells
  for attempt in tries {
    match attempt {
      :swing(strip, turn) => game.play(:swing(strip, turn)) catch _ { continue }
      :shift(is_first, to) => game.play(:shift(Int(is_first), cells[to])) catch _ { continue }
      :undo => game.undo()
    }
  }

  while game.move_count() > 0 {
    after = copy game.wall
    game.undo()
    expect is_one_move_apart(game.wall, after)
  }

  expect game == small_game()
}

test "an adjusted move is listed as a whole, and replaying the list gives the same game" {
  var game = small_game()
  (one, other) = (Cell { rising: 0, falling: 4 }, Cell { rising: 2, falling: 4 })
  for move in [Move.swing(3, 1), :swing(4, 1), :shift(0, one), :shift(0, other)] { game.play(move) }
  expect game.moves() == [:swing(3, 2), :shift(0, other)]
  expect game.restarted() == small_game() and replayed(small_game(), game.moves()) == game
}

test "moves that no player could have left behind aren't replayed" {
  lists: List<List<Move>> = [
    // These would flatten a diamond, pass through one, or overflow.
    [:swing(5, -6)],
    [:swing(0, 1), :swing(5, 12)],
    [:swing(5, Int.max_value())],
    [:swing(0, Int.min_value())],
    // These name a strip, a brace or a free diamond that isn't there.
    [:swing(6, 1)],
    [:shift(2, Cell { rising: 0, falling: 4 })],
    [:shift(0, Cell { rising: 1, falling: 4 })],
    [:shift(0, Cell { rising: 0, falling: 3 })],
    // These don't count as one move each.
    [:swing(0, 0)],
    [:swing(3, 1), :swing(4, 1)],
    // These finish the game.
    [:swing(4, 1), :swing(0, -1)],
    [:swing(4, 1), :swing(0, -1), :swing(5, 1)],
  ]

  for moves in lists { expect replayed(small_game(), moves) is none }
}
