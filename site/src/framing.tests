import ./helpers/games { games_for }

test "each doorway's outline clears its door, which is a usable size" {
  set_time_limit(120s)
  for game in games_for(:doorway) {
    goal = game.goal
    door = door_under(goal)
    expect door.height > 90
    pose = pose_of(goal)
    for across in -10..=10 {
      for up in 0..=20 {
        point = Point { x: door.width * F64(across) / 20, y: -door.height * F64(up) / 20 }
        expect not goal.lattice.cells.any(cell => pose.covers(cell, point))
      }
    }
  }
}

test "each cart's outline is narrower or lower than the wall that has to fit it" {
  for game in games_for(:cart) {
    (start, goal) = (pose_of(game.wall).extent, pose_of(game.goal).extent)
    expect goal.width < start.width or goal.height < start.height
  }
}

test "each load's diamonds are all alike, and stand upright" {
  for game in games_for(:cart) {
    (angles, slope) = (game.goal.angles, game.goal.angles[0])
    expect game.goal.lattice.cells.all(
      c => angles[c.rising] == slope and angles[c.falling] == -slope
    )
  }
}

test "a pixel is found in a box that's wider or taller than the view" {
  camera = Camera { left: -200, top: -300, width: 400, height: 400 }
  pixel = Point { x: 100, y: 200 }
  expect camera.point_at(pixel, Extent { width: 1000, height: 800 }) == Point { x: -200, y: -200 }
  expect camera.point_at(pixel, Extent { width: 200, height: 600 }) == Point { x: 0, y: -300 }
}
