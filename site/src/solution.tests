import ./helpers/dates { first_round }
import ./levels { Level }

test "every level's and day's solution is a game that a player could finish in par" {
  set_time_limit(120s)
  puzzle =
    each(Level.all.map(level => Puzzle.level(level)) + first_round().map(day => Puzzle.day(day)))

  solution = Solution.of(puzzle)
  var game = puzzle.new_game()
  for at, move in solution.moves {
    expect game.wall == solution.walls[at] and not game.is_solved()
    game.play(move)
    expect game.move_count() == at + 1
  }

  expect game.is_solved() and game.move_count() == puzzle.par()
  expect solution.walls.last() == game.wall
}
