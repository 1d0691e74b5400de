import random
import ./daily { game_on }
import ./helpers/dates { first_round }
import ./levels { Level }

test "every level can be solved in par, and the hints do it" {
  set_time_limit(120s)
  for level in Level.all {
    var game = level.new_game()
    for move in plan(game.wall, game.goal) else panic("There's no plan.") { game.play(move) }
    expect game.is_solved() and game.move_count() == level.par
  }
}

test "the hints solve every day's wall in par" {
  set_time_limit(120s)
  day = each(first_round())
  var game = game_on(day)
  for move in plan(game.wall, game.goal) else panic("There's no plan.") { game.play(move) }
  expect game.is_solved() and game.move_count() == day.par()
}

test "there's a hint however badly the wall has been tangled" {
  set_time_limit(120s)
  var dice = random.new(7)
  for level in Level.all[..] + Level.all {
    var game = level.new_game()
    for _ in 0..30 {
      moves = legal_swings(game.wall) + legal_shifts(game.wall)
      game.play(moves[dice.below(moves.size)])
    }

    for move in plan(game.wall, game.goal) else panic("There's no plan.") { game.play(move) }
    expect game.is_solved()
  }
}

test "a solved wall needs no moves" {
  goal = Level.first_fold.new_game().goal
  expect plan(goal, goal) is some([])
}
