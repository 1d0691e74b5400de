import ./sketch { wall_from }

fn diamond(rising: Int, falling: Int) -> Wall {
  wall_from("o", [rising, falling]) else panic("The sketch is unsound.")
}

test "a strip goes half of its way in 38 ms, and is there within half a second" {
  (start, wall) = (Stance.of(diamond(-10, 1)), diamond(0, 1))
  expect start.glided(wall, 38).angles() == [-5.0, 1.0]
  expect start.glided(wall, 38).glided(wall, 38).angles() == [-2.5, 1.0]
  expect start.glided(wall, 500).angles() == [0.0, 1.0]
}

test "a clock that stalls, jumps or runs backward throws no strip off its way" {
  (start, wall) = (Stance.of(diamond(-10, 1)), diamond(0, 1))
  for milliseconds in [0.0, -100.0, -1e9, 1e9, F64.infinity()] {
    angles = start.glided(wall, milliseconds).angles()
    expect -10 < angles[0] <= 0 and angles[1] == 1
  }
}
