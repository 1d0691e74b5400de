// Sizes the scene to suit a level: the door that its outline clears, and the part that's in view.
import ./geometry { Extent, Point, pose_of, rim_slats }
import ./levels { Errand }
import ./wall { Wall }

// The wall rests on the cart's bed, which is this far above the grass.
pub const cart_height = 92.0

const door_width_to_height = 0.72
const margin = 46.0

pub fn ground_level(errand: Errand) -> F64 {
  if errand == :cart { cart_height } else { 0 }
}

// The largest door that stands under the outline, with a little room to spare.
pub fn door_under(goal: Wall) -> Extent {
  pose = pose_of(goal)
  var height = pose.extent.height
  for slat in rim_slats(goal.lattice) {
    for step in 0..=50 {
      point = pose.along(slat, F64(step) / 50)
      height = min(height, max(-point.y, 2 * point.x.abs() / door_width_to_height))
    }
  }

  Extent { width: (height - 6) * door_width_to_height, height: height - 6 }
}

pub data Camera { left: F64, top: F64, width: F64, height: F64 }

// Takes in all of the walls, and the ground under them.
pub fn camera_for(errand: Errand, walls: [Extent]) -> Camera {
  var width = 300.0, height = 330.0
  for wall in walls {
    width = max(width, wall.width)
    height = max(height, wall.height)
  }

  Camera {
    left: -width / 2 - margin,
    top: -height - margin,
    width: width + 2 * margin,
    height: height + ground_level(errand) + 2 * margin,
  }
}

// Finds the point of the scene that's under a pixel. The view is centered in its box on the screen,
// and is as large as fits there.
pub fn Camera.point_at(self, pixel: Point, screen: Extent) -> Point {
  scale = min(screen.width / @width, screen.height / @height)
  Point {
    x: @left + @width / 2 + (pixel.x - screen.width / 2) / scale,
    y: @top + @height / 2 + (pixel.y - screen.height / 2) / scale,
  }
}
