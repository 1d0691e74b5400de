// The scene: the steppe, the cart or the door, and the wall.
import ./commands
import ./framing { door_under, ground_level }
import ./landscape { Landscape }
import ./geometry { Extent, Point }
import ./hand
import ./motion
import ./play
import ./props { Cart, Doorway }
import ./scene
import ./showing
import ./wall_view { Outline, WallView }

pub view Stage() {
  live camera = motion.camera
  live goal = play.game.goal

  <svg
    class="stage {play.puzzle.errand().name}"
    class.solved={play.is_solved and not showing.is_on}
    class.showing={showing.is_on}
    viewBox="{@camera.left} {@camera.top} {@camera.width} {@camera.height}"
    style.--view-width={@camera.width}
    style.--view-height={@camera.height}
    role="group"
    aria-label="The wall"
    on.pointermove={drag(event)}
    on.pointerup={commands.release(event)}
    on.pointercancel={hand.interrupt(event)}
    on.lostpointercapture={hand.interrupt(event)}
  >
    <Landscape ground={ground_level(play.puzzle.errand())}/>
    <g key={play.puzzle}>
      <Outline/>
      match play.puzzle.errand() {
        :cart => <Cart load={motion.goal_pose.extent}/>
        :doorway => <Doorway door={door_under(@goal)}/>
      }
      <rect
        role="presentation"
        x="-4000"
        y="-4000"
        width="8000"
        height="8000"
        fill="transparent"
        on.click={hand.click_away()}
      />
      <WallView/>
    </g>
  </svg>
}

fn drag(event: PointerEvent) {
  screen = Extent { width: event.width, height: event.height }
  point = motion.camera.point_at(Point { x: event.x, y: event.y }, screen)
  hand.drag(event, point, motion.pose.cell_at(scene.standing_wall, point))
}
