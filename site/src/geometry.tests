import ./levels { Level }
import ./sketch { wall_from }

fn is_at(point: Point, x: F64, y: F64) -> Bool { point.distance_to(Point { x, y }) < 0.01 }

test "a diamond stands on the floor, in the middle" {
  wall = wall_from("o", [-4, 4]) else panic("The sketch is unsound.")
  pose = pose_of(wall)
  cell = wall.lattice.cells[0]
  corners = pose.corners(cell)
  expect is_at(corners[0], -50, -86.6) and is_at(corners[1], 0, -173.2)
  expect is_at(corners[2], 50, -86.6) and is_at(corners[3], 0, 0)
  expect is_at(Point { x: pose.extent.width, y: pose.extent.height }, 100, 173.2)
  expect pose.covers(cell, Point { x: 45, y: -86 })
  expect not pose.covers(cell, Point { x: 45, y: -20 })
}

test "five diamonds have sixteen slats and twelve pins, with twelve slats on the rim" {
  wall = wall_from("o o\n o\no o", [-3, -3, -3, 3, 3, 3]) else panic("The sketch is unsound.")
  lattice = wall.lattice
  expect [0, 1, 2, 3, 4, 5].map(strip => strip_slats(lattice, strip).size) == [2, 4, 2, 2, 4, 2]
  expect all_pins(lattice).size == 12 and rim_slats(lattice).size == 12
}

test "slats keep their length and their strip's angle" (level: Level, wobbles: [i8; 12]) {
  lattice = level.new_game().wall.lattice
  angles = List.filled_by(lattice.strip_count, strip => F64(wobbles[strip]) / 11)
  pose = Pose(lattice, angles)
  for strip, angle in angles {
    for slat in strip_slats(lattice, strip) {
      way = pose.at(slat.to).minus(pose.at(slat.from))
      expect way.x.hypot(way.y).is_near(100, 1e-9)
      expect way.y.atan2(way.x).to_degrees().is_near(15 * angle, 1e-9)
    }
  }
}
