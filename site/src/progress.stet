// The levels' best results. Levels are saved by name, so that they can be reordered or added to.
import json { Json }
import ./game { stars_for }
import ./levels { Level }

// `last_level` is left from earlier versions of the page, for bookmarks.stet to fall back on.
pub data Progress { last_level: Text = "", fewest_moves: Map<Text, Size> = Map() }
Progress is Json

pub fn Progress.best(self, level: Level) -> Size? { @fewest_moves.get(level.name) }

pub fn Progress.stars(self, level: Level) -> Int {
  if @best(level) is some(moves) { stars_for(moves, level.par) } else { 0 }
}

pub fn Progress.total_stars(self) -> Int { Level.all.sum(level => @stars(level)) }

pub fn Progress.has_finished_a_level(self) -> Bool {
  Level.all.any(level => @best(level) is not none)
}

pub fn Progress.record(edit self, level: Level, moves: Size) {
  claim @best(level) == min(moves, (old self).best(level) else moves)

  // A result belongs to its own level.
  claim every other: Level { other == level or @best(other) == (old self).best(other) }

  // Playing again never costs a star, on this level or any other.
  claim every other: Level { @stars(other) >= (old self).stars(other) }

  @fewest_moves[level.name] = min(moves, @best(level) else moves)
}
