import ./game { Game }
import ./helpers/games { all_games }
import ./levels { Level }
import ./sketch { wall_from }

fn is_at(point: Point, x: F64, y: F64) -> Bool { point.distance_to(Point { x, y }) < 0.01 }

test "a diamond stands on the floor, in the middle" {
  wall = wall_from("o", [-4, 4]) else panic("The sketch is unsound.")
  pose = pose_of(wall)
  cell = wall.lattice.cells[0]
  corners = pose.corners(cell)
  expect is_at(corners[0], -50, -86.6) and is_at(corners[1], 0, -173.2)
  expect is_at(corners[2], 50, -86.6) and is_at(corners[3], 0, 0)
  expect is_at(Point { x: pose.extent.width, y: pose.extent.height }, 100, 173.2)
  expect pose.covers(cell, Point { x: 45, y: -86 })
  expect not pose.covers(cell, Point { x: 45, y: -20 })
}

test "five diamonds have sixteen slats and twelve pins, with twelve slats on the rim" {
  wall = wall_from("o o\n o\no o", [-3, -3, -3, 3, 3, 3]) else panic("The sketch is unsound.")
  lattice = wall.lattice
  expect [0, 1, 2, 3, 4, 5].map(strip => strip_slats(lattice, strip).size) == [2, 4, 2, 2, 4, 2]
  expect all_pins(lattice).size == 12 and rim_slats(lattice).size == 12
}

test "slats keep their length and their strip's angle" (level: Level, wobbles: [i8; 12]) {
  lattice = level.new_game().wall.lattice
  angles = List.filled_by(lattice.strip_count, strip => F64(wobbles[strip]) / 11)
  pose = Pose(lattice, angles)
  for strip, angle in angles {
    for slat in strip_slats(lattice, strip) {
      way = pose.at(slat.to).minus(pose.at(slat.from))
      expect way.x.hypot(way.y).is_near(100, 1e-9)
      expect way.y.atan2(way.x).to_degrees().is_near(15 * angle, 1e-9)
    }
  }
}

// The proofs take a wall's list of dents as it's given, so this finds them from the slats.
test "a wall's dents are the missing diamonds that have a slat of each strip" {
  lattice = each(all_games()).wall.lattice
  slats = lattice.cells.flat_map(slats_of)
  var dents = List<Cell>()
  for rising in 0..lattice.strip_count {
    for falling in rising + 1..lattice.strip_count {
      place = Cell { rising, falling }
      strips = Set.of(slats_of(place).filter(slat => slats.has(slat)).map(slat => slat.strip))
      if strips.size == 2 and not lattice.cells.has(place) { dents.push(place) }
    }
  }

  expect lattice.half_cells == dents
}

type Pulls = List<(u8, i8)> where it.size <= 30

test "diamonds that share a pin never overlap, however far they're pulled" (
  level: Level,
  pulls: Pulls,
) {
  game = level.new_game()
  var wall = Wall.of(game.wall.lattice, game.wall.angles, []) else panic("The wall is unsound.")
  for (number, wanted) in pulls {
    strip = number % wall.angles.size
    wall.swing(strip, wall.pulled(strip, wanted).0)
  }

  pose = pose_of(wall)
  for one in wall.lattice.cells {
    for other in wall.lattice.cells.filter(cell => cell != one) {
      for pin in pins_of(one).filter(pin => pins_of(other).has(pin)) {
        expect not pose.covers(other, pose.at(pin).toward(pose.center(one), 0.1))
      }
    }
  }
}

// Whether the wall's pins stand on the outline's, which is all that a player can see of it.
fn fills_outline(wall: Wall, goal: Wall) -> Bool {
  (pose, outline) = (pose_of(wall), pose_of(goal))
  pins = wall.lattice.cells.flat_map(pins_of)
  pins.all(mark => pins.any(pin => pose.at(pin).distance_to(outline.at(mark)) < 0.01))
}

test "the handcart's wall doesn't fill its outline by being stood on end" {
  var game = Level.handcart.new_game()
  for strip in [2, 0, 1] { game.play(:swing(strip, 6)) }
  expect not game.is_solved() and not fills_outline(game.wall, game.goal)
}

// A slat that's walked against its direction is turned by 12 notches from its strip's angle.
data Stride { strip: Strip, turned_by: Int }

fn walk_round_rim(lattice: Lattice) -> List<Stride> {
  var slats = rim_slats(lattice), strides = List<Stride>()
  var pin = slats[0].from
  while slats.find_where(slat => slat.from == pin or slat.to == pin) is some(at) {
    next = slats.remove(at)
    strides.push(Stride { strip: next.strip, turned_by: if next.from == pin { 0 } else { 12 } })
    pin = if next.from == pin { next.to } else { next.from }
  }

  expect slats.is_empty()
  strides
}

// A wall that fills the outline has its rim along the outline's, though it may start anywhere on
// it. Every strip has a slat on the rim, so each start settles all of the angles.
test "a level or a day is done by any wall that fills its outline, whichever way round it lies" {
  goal = each(all_games()).goal
  rim = walk_round_rim(goal.lattice)
  for start in 0..rim.size {
    var angles = List.filled(goal.angles.size, 0)
    for at, stride in rim {
      under = rim[(start + at) % rim.size]
      angle = goal.angles[under.strip] + under.turned_by - stride.turned_by
      angles[stride.strip] = (angle + 12).floor_mod(24) - 12
    }

    wall = Wall.of(goal.lattice, angles, goal.braces) else continue
    game = Game.of(wall, goal.angles) else panic("The goal is unsound.")
    expect game.is_solved() == fills_outline(wall, goal)
  }
}
