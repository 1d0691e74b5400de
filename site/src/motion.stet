// Where things are on the screen in this frame.
import ./framing { camera_for }
import ./geometry { Pose, pose_of }
import ./glide { Stance }
import ./play
import ./puzzle { Puzzle }
import ./scene
import ./showing

data Frame { puzzle: Puzzle, is_showing: Bool, stance: Stance }

var last_frame: Frame? = none

live at_rest = Frame {
  puzzle: play.puzzle,
  is_showing: showing.is_on,
  stance: Stance.of(scene.previewed_wall),
}

// The wall jumps as a showing starts or ends, since a glide would look like one of its moves.
live stance = match @last_frame {
  some(frame) if frame.puzzle == play.puzzle and frame.is_showing == showing.is_on =>
    frame.stance.fitted_to(scene.previewed_wall)
  else => @at_rest.stance
}

pub live pose = Pose(@stance.lattice, @stance.angles())
pub live goal_pose = pose_of(play.game.goal)

// The start is kept in view too, so that the scene doesn't zoom in as the wall folds.
live start_extent = pose_of(play.puzzle.new_game().wall).extent
pub live camera = camera_for(play.puzzle.errand(), [@start_extent, @goal_pose.extent, @pose.extent])

task follow_the_wall {
  run while @last_frame != @at_rest

  if Window.matches_media("(prefers-reduced-motion: reduce)") {
    @last_frame = @at_rest
    return
  }

  var then = await Window.next_frame()
  loop {
    now = await Window.next_frame()
    @last_frame = Frame { ..@at_rest, stance: @stance.glided(scene.previewed_wall, now - then) }
    then = now
  }
}
