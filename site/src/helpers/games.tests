// Whole games: every wall's start, and ways to begin or finish one on the page.
import test_tabs { BrowserTab, css }
import ../daily { game_on }
import ../game { Game, Move }
import ../levels { Errand, Level }
import ../solver
import ./dates { day_named, first_round }
import ./gestures { make_by_keys, move_brace_by_keys, swing_by_buttons }
import ./readings { moves }

// The start of every wall that there is.
pub fn all_games() -> List<Game> {
  Level.all.map(level => level.new_game()) + first_round().map(game_on)
}

pub fn games_for(errand: Errand) -> List<Game> {
  Level.all.filter(level => level.errand == errand).map(level => level.new_game())
    + first_round().filter(day => day.errand() == errand).map(game_on)
}

// Swings the first strip that has room, by one notch.
pub fn make_a_move(tab: BrowserTab) {
  for strip in 0..tab.count(css(".tag")) {
    make_by_keys(tab, :swing(strip, -1))
    if moves(tab) == "1" { return }
  }

  panic("No strip can swing left.")
}

pub fn solve_first_level(tab: BrowserTab) {
  for (strip, notches) in [(0, -2), (2, -2), (3, 2), (5, 2)] {
    swing_by_buttons(tab, strip, notches)
  }
}

// It takes 5 moves, where par is 4.
pub fn solve_first_level_slowly(tab: BrowserTab) {
  for (strip, turn) in [(0, -1), (2, -2), (0, -1), (3, 2), (5, 2)] {
    make_by_keys(tab, :swing(strip, turn))
  }
}

// Finishes the day that's open in par, from its start, without asking the page for a hint.
pub fn finish_day(tab: BrowserTab, name: Str) {
  game = game_on(day_named(name))
  for move in solver.plan(game.wall, game.goal) else panic("There's no plan.") {
    make_by_keys(tab, move)
  }

  expect tab.is_visible("Play again")
}

// Finishes it in two moves over par, by taking a brace away, and bringing it back a move later.
pub fn finish_day_slowly(tab: BrowserTab, name: Str) {
  start = game_on(day_named(name))
  plan = solver.plan(start.wall, start.goal) else panic("There's no plan.")
  for brace, home in start.wall.braces {
    for away in start.wall.free_cells() {
      var game = copy start
      way = [Move.shift(brace, away), plan[0], :shift(brace, home)][..] + plan[1..]
      for move in way {
        game.play(move) catch _ { break }
      }

      if not game.is_solved() or game.move_count() != plan.size + 2 { continue }
      for move in way { make_by_keys(tab, move) }
      return
    }
  }

  panic("No detour leaves the plan as it was.")
}

// It takes 9 moves, where par is 8.
pub fn finish_28_february_slowly(tab: BrowserTab) {
  for (strip, turn) in [(0, -1), (1, -1), (2, -1), (1, -4)] {
    make_by_keys(tab, :swing(strip, turn))
  }

  move_brace_by_keys(tab, "Brace at A and D", "B and D")
  make_by_keys(tab, :swing(0, -1))
  move_brace_by_keys(tab, "Brace at C and F", "B and E")
  for strip in [1, 5] { make_by_keys(tab, :swing(strip, 3)) }
}
