// What a daily wall may look like, at its start and in its outline.
import random { Rng }
import /site/src/framing { camera_for, door_under }
import /site/src/game { Game }
import /site/src/geometry { Point, pose_of, strip_slats, tag_place }
import /site/src/levels { Errand }
import /site/src/wall { Wall }

// A slash ends a row. Each is its own mirror image, and none looks the same after a quarter turn.
pub fn sketches(errand: Errand) -> List<Text> {
  match errand {
    :cart => [
      " o o/o o o",
      " o o o/o o o o",
      " o o/o o o/ o o",
      "  o/ o o/o o o",
      "o o o/ o o/o o o",
      " o/o o/ o/o o",
      "  o o/ o o o/o o o o",
      " o o o/o o o o/ o o o",
      " o o/o o o/ o o/o o o",
      "o o o o/ o o o/o o o o",
    ]
    :doorway => [
      "  o/ o o/o   o",
      " o o o/o o o o",
      "  o o/ o o o/o     o",
      "   o/  o o/ o   o/o     o",
      "   o/  o o/ o o o/o     o",
      "  o o/ o o o/o o o o",
      "  o o/ o o o/o o o o/ o   o",
      "   o/  o o/ o o o/o o o o/ o   o",
      "   o/  o o/ o o o/o o o o",
    ]
  }
}

// A sketch has as many falling strips as rising ones.
pub fn rising_count(sketch: Str) -> Int {
  var diagonals = Set<Int>()
  for row, line in sketch.replace("/", "\n").lines() {
    for column, letter in line.bytes {
      if letter != ' ' { diagonals.add(column - row) }
    }
  }

  diagonals.size
}

pub fn mirrored(angles: [Int]) -> List<Int> { angles.reversed().map(angle => -angle) }

// A wall starts at rest, or with some of its strips blown a notch out of line.
pub fn draw_start(edit dice: Rng, half: Int) -> List<Int> {
  slope = dice.between(2, 4)
  var angles = List.filled(half, -slope) + List.filled(half, slope)
  for strip in dice.sample(List.filled_by(2 * half, strip => strip), dice.below(half + 1)) {
    angles[strip] += 2 * dice.below(2) - 1
  }

  angles
}

// A load's diamonds are all alike. An arch's slats fan out, the same way on both sides.
pub fn draw_goal(edit dice: Rng, half: Int, errand: Errand) -> List<Int> {
  rising = match errand {
    :cart => List.filled(half, -dice.between(2, 5))
    :doorway => List.filled_by(half, _ => dice.between(-7, 0)).sorted()
  }

  rising + mirrored(rising)
}

pub fn is_fit(game: Game, errand: Errand) -> Bool {
  suits_errand = match errand {
    :cart => is_load(game)
    :doorway => is_arch(game.goal)
  }

  suits_errand and has_openings(game.wall, 3) and has_room_for_tags(game, errand)
}

// A load is plainly narrower or lower than its wall was, and not so thin that it would topple.
fn is_load(game: Game) -> Bool {
  (start, goal) = (pose_of(game.wall).extent, pose_of(game.goal).extent)
  goal.height < 3 * goal.width
    and (goal.width < 0.9 * start.width or goal.height < 0.9 * start.height)
}

fn is_arch(goal: Wall) -> Bool {
  door = door_under(goal)
  has_openings(goal, 2) and door.height > max(100, 0.3 * pose_of(goal).extent.height)
}

// No diamond or dent is within this many notches of flat.
fn has_openings(wall: Wall, least: Int) -> Bool {
  (wall.lattice.cells + wall.lattice.half_cells).all(c => least <= wall.opening(c) <= 12 - least)
}

// On a phone, the stage is at least 390 by 440 pixels, and a tag takes 37 with its ring.
fn has_room_for_tags(game: Game, errand: Errand) -> Bool {
  (pose, lattice) = (pose_of(game.wall), game.wall.lattice)
  camera = camera_for(errand, [pose.extent, pose_of(game.goal).extent])
  size = max(56, 37 * max(camera.width / 390, camera.height / 440))
  tags = List.filled_by(lattice.strip_count, s => pose.along(strip_slats(lattice, s)[0], tag_place))
  tags.all(tag => {
    tags.count(other => max((other.x - tag.x).abs(), (other.y - tag.y).abs()) < size) == 1
      and game.wall.braces.all(brace => pose.center(brace).distance_to(tag) > size / 2 + 10)
  })
}
