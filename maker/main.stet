// Prints site/src/daily_walls.txt. It draws walls at random, and keeps those that suit their day.
// The page never runs this, and the page's tests check every wall again in their own way.
import random { Rng }
import /site/src/day { Day, first_number }
import /site/src/game { Game }
import /site/src/lattice { Cell, Lattice }
import /site/src/levels { Errand, Level }
import /site/src/sketch { wall_from }
import /site/src/solver
import /site/src/wall { Wall }
import ./looks
import ./shortest

// This is over a year, and is whole fortnights, so each wall comes round to its own par and errand.
const wall_count = 378

const tries_for_a_lattice = 400

// These are how many days must pass before a lattice or an outline is used again.
const lattice_rest = 7
const outline_rest = 21

data Draft { sketch: Text, game: Game }

fn main() {
  var dice = random.new(2027), games = List<Game>()
  while games.size < wall_count {
    day = Day { number: first_number + games.size }
    sketch = dice.choice(looks.sketches(day.errand())) else panic("An errand has no sketches.")
    draft = find_wall(edit dice, sketch, day, games) else continue
    angles = [draft.game.wall, draft.game.goal].map(wall => wall.angles.map(a => "{a}").join(" "))
    Console.print("{draft.sketch}|{angles.join("|")}")
    games.push(draft.game)
  }
}

fn find_wall(edit dice: Rng, sketch: Str, day: Day, earlier: [Game]) -> Draft? {
  taken = Level.all.map(level => level.new_game()) + earlier
  for _ in 0..tries_for_a_lattice {
    draft = draw(edit dice, sketch, day.errand()) else continue
    game = draft.game
    if nearby(earlier, lattice_rest).any(other => other.wall.lattice == game.wall.lattice) {
      return none
    }

    if nearby(earlier, outline_rest).any(other => is_alike(other.goal, game.goal)) { continue }
    if taken.any(other => is_alike(other.goal, game.goal) and is_alike(other.wall, game.wall)) {
      continue
    }

    if looks.is_fit(game, day.errand()) and has_par(game, day.par()) { return draft }
  }

  none
}

// The walls that are under `days` away from the next one. The last are followed by the first.
fn nearby(earlier: [Game], days: Int) -> List<Game> {
  earlier[max(earlier.size - days + 1, 0)..] + earlier[..max(earlier.size + days - wall_count, 0)]
}

// Neither a mirror nor other braces make a wall a new one.
fn is_alike(one: Wall, other: Wall) -> Bool {
  one.lattice == other.lattice
    and (one.angles == other.angles or one.angles == looks.mirrored(other.angles))
}

fn has_par(game: Game, par: Size) -> Bool {
  shortest.braces_to_move(game.wall, game.goal) > 0
    and solver.plan(game.wall, game.goal)?.size == par
    and not shortest.can_finish(game, par - 1)
}

// Returns none if the angles that it drew make no sound wall.
fn draw(edit dice: Rng, plain: Str, errand: Errand) -> Draft? {
  var places = List<Int>()
  for at, letter in plain.bytes {
    if letter == 'o' { places.push(at) }
  }

  braced = dice.sample(places, dice.between(2, min(5, places.size - 2)))
  var sketch = ""
  for at, letter in plain.bytes {
    sketch.push_char(if braced.has(at) { 'X' } else { Char(letter) })
  }

  half = looks.rising_count(plain)
  start = try wall_from(sketch.replace("/", "\n"), looks.draw_start(edit dice, half))
  Draft { sketch, game: try Game.of(start, looks.draw_goal(edit dice, half, errand)) }
}
