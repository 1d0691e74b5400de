// Other files' tests check the first round of walls for par, hints and looks. The first test here
// carries all of that over to the other dates.
import crc
import ./day { last_number }
import ./helpers/dates { first_round }
import ./levels { Level }
import ./wall { Wall }

test "every date up to 2099 has the wall, the par and the errand of a day in the first round" {
  set_time_limit(120s)
  days = first_round()
  games = days.map(game_on)
  for number in first_number..=last_number {
    (day, at) = (Day { number }, (number - first_number) % days.size)
    expect game_on(day) == games[at]
    expect day.par() == days[at].par() and day.errand() == days[at].errand()
  }
}

test "no date's wall has changed since it was published" {
  expect crc.crc32(0, walls_text) == 2_105_968_541
}

fn is_alike(one: Wall, other: Wall) -> Bool {
  mirrored = other.angles.reversed().map(angle => -angle)
  one.lattice == other.lattice and (one.angles == other.angles or one.angles == mirrored)
}

test "no wall repeats within 365 days or is a level, even mirrored or with other braces" {
  expect first_round().size > 365
  games = first_round().map(game_on) + Level.all.map(level => level.new_game())
  for at, game in games {
    expect not games[..at].any(g => is_alike(g.wall, game.wall) and is_alike(g.goal, game.goal))
  }
}

test "any seven days in a row have five lattices or more" {
  for day in first_round() {
    week = List.filled_by(7, later => game_on(Day { number: day.number + later }))
    expect Set.of(week.map(game => game.wall.lattice.cells)).size >= 5
  }
}

// It's proved that no swing changes a braced diamond's angle.
test "swings alone finish no day's wall, since a brace holds a diamond that has to change" {
  for game in first_round().map(game_on) {
    expect game.wall.braces.any(brace => game.wall.opening(brace) != game.goal.opening(brace))
  }
}
