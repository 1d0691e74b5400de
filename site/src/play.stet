// The level that's being played.
import ./framing { camera_for }
import ./geometry { pose_of }
import ./levels { Level }

pub var level = Level.first_fold
pub var game = Level.first_fold.new_game()

pub live pose = pose_of(@game.wall)
pub live goal_pose = pose_of(@game.goal)
pub live camera = camera_for(@level.errand, [@pose.extent, @goal_pose.extent])
