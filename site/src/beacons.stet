// Gold rings that point out a move on the wall: a hint, or the next one of a showing.
import ./game { Move }
import ./geometry { Point }
import ./motion
import ./scene
import ./tags { tag_center }

pub view Beacons(move: Move) {
  <g class="beacons" aria-hidden="true">
    match move {
      :swing(strip, _) => <Ring center={tag_center(strip)} is_on_tag={true}/>
      :shift(brace, to) => {
        <Ring center={motion.pose.center(scene.standing_wall.braces[brace])}/>
        <Ring center={motion.pose.center(to)}/>
      }
    }
  </g>
}

view Ring(center: Point, is_on_tag: Bool = false) {
  <g class="beacon" transform="translate({center.x} {center.y})">
    <g class.on-tag={is_on_tag}>
      <circle r="27" stroke="#4a2c17" stroke-width="9"/>
      <circle class="gold" r="27" stroke-width="5"/>
    </g>
  </g>
}
