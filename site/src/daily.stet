// Each day's wall. They were found ahead of time by maker/, so that tests can try every one.
import ./day { Day, first_number }
import ./game { Game }
import ./sketch { wall_from }

// A line has a sketch, with slashes between its rows, and then the start's angles and the goal's.
// The first is for 2027-01-01. Changing or adding a line would change walls that people have
// played.
const walls_text: Str = embed "daily_walls.txt"
const walls = walls_text.lines()

pub fn game_on(day: Day) -> Game {
  claim result.move_count() == 0

  line = walls[(day.number - first_number) % walls.size]
  [sketch, start, goal] = line.split('|').list() else panic("A day's line hasn't three parts.")
  wall =
    wall_from(sketch.replace("/", "\n"), angles_in(start)) else panic("A day's start is unsound.")

  Game.of(wall, angles_in(goal)) else panic("A day's goal is unsound.")
}

fn angles_in(text: Str) -> List<Int> {
  text.words().list().map(word => word.to_int() else panic("A day's angle isn't a number."))
}
