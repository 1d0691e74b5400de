// Anything that can be played: one of the twelve levels, or a day's wall.
import ./daily { game_on }
import ./day { Day }
import ./game { Game }
import ./levels { Errand, Level, Season }

pub type Puzzle = level(Level) | day(Day)

// What it's saved under.
pub fn Puzzle.name(self) -> Text {
  match self {
    :level(level) => level.name
    :day(day) => day.name()
  }
}

pub fn Puzzle.season(self) -> Season {
  match self {
    :level(level) => level.season
    :day(day) => day.season()
  }
}

pub fn Puzzle.errand(self) -> Errand {
  match self {
    :level(level) => level.errand
    :day(day) => day.errand()
  }
}

pub fn Puzzle.par(self) -> Size {
  match self {
    :level(level) => level.par
    :day(day) => day.par()
  }
}

pub fn Puzzle.new_game(self) -> Game {
  match self {
    :level(level) => level.new_game()
    :day(day) => game_on(day)
  }
}
