// Draws the wall, and the outline that it has to reach.
import ./geometry { Point, Pose, Slat, all_pins, rim_slats, strip_slats }
import ./lattice { Cell, Strip }
import ./play

live lattice = play.game.goal.lattice

pub view Outline() {
  <g class="outline" aria-hidden="true">
    for cell in @lattice.cells key cell { <polygon points={diamond(play.goal_pose, cell)}/> }
    for slat in rim_slats(@lattice) key slat { <SlatLine pose={play.goal_pose} slat={slat}/> }
  </g>
}

pub view WallView() {
  live pins = all_pins(@lattice)

  <g class="wall">
    for cell in play.game.wall.braces key cell {
      <polygon class="brace" points={diamond(play.pose, cell)}/>
    }
    for strip in 0..@lattice.strip_count { <Slats strip={strip}/> }
    for pin in @pins key pin {
      point = play.pose.at(pin)
      <circle class="pin" cx={point.x} cy={point.y} r="3.6"/>
    }
  </g>
}

view Slats(strip: Strip) {
  live slats = strip_slats(@lattice, strip)

  <g class="slats" data-strip={strip}>
    for slat in @slats key slat {
      <SlatLine class="edge" pose={play.pose} slat={slat}/>
      <SlatLine class="wood" pose={play.pose} slat={slat}/>
    }
  </g>
}

view SlatLine(pose: Pose, slat: Slat, ...line) {
  live from = pose.at(slat.from)
  live to = pose.at(slat.to)

  <line x1={@from.x} y1={@from.y} x2={@to.x} y2={@to.y} .../>
}

fn diamond(pose: Pose, cell: Cell) -> Text {
  pose.corners(cell).map(corner => "{corner.x.to_fixed(2)},{corner.y.to_fixed(2)}").join(" ")
}
