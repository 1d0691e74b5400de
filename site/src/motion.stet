// Where things are on the screen in this frame.
import ./framing { camera_for }
import ./geometry { Pose, pose_of }
import ./glide { Stance }
import ./hand
import ./levels { Level }
import ./play

data Frame { level: Level, stance: Stance }

var last_frame: Frame? = none

live at_rest = Frame { level: play.level, stance: Stance.of(hand.wall) }

live stance = match @last_frame {
  some(frame) if frame.level == play.level => frame.stance.fitted_to(hand.wall)
  else => @at_rest.stance
}

pub live pose = Pose(@stance.lattice, @stance.angles())
pub live goal_pose = pose_of(play.game.goal)

// The start is kept in view too, so that the scene doesn't zoom in as the wall folds.
live start_extent = pose_of(play.level.new_game().wall).extent
pub live camera = camera_for(play.level.errand, [@start_extent, @goal_pose.extent, @pose.extent])

task follow_the_wall {
  run while @last_frame != @at_rest

  if Window.matches_media("(prefers-reduced-motion: reduce)") {
    @last_frame = @at_rest
    return
  }

  var then = await Window.next_frame()
  loop {
    now = await Window.next_frame()
    @last_frame = Frame { level: play.level, stance: @stance.glided(hand.wall, now - then) }
    then = now
  }
}
