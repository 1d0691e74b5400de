// The scene: the steppe, the cart or the door, and the wall.
import ./framing { door_under, ground_level }
import ./landscape { Landscape }
import ./play
import ./props { Cart, Doorway }
import ./wall_view { Outline, WallView }

pub view Stage() {
  live camera = play.camera
  live goal = play.game.goal

  <svg
    class="stage"
    viewBox="{@camera.left} {@camera.top} {@camera.width} {@camera.height}"
    role="group"
    aria-label="The wall"
  >
    <Landscape ground={ground_level(play.level.errand)}/>
    <g key={play.level}>
      <Outline/>
      match play.level.errand {
        :cart => <Cart load={play.goal_pose.extent}/>
        :doorway => <Doorway door={door_under(@goal)}/>
      }
      <WallView/>
    </g>
  </svg>
}
