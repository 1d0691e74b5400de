// Draws the wall, and the outline that it has to reach.
import ./beacons { Beacons }
import ./braces { Openings, Panels, Places, Studs }
import ./complaints
import ./geometry { Point, Pose, Slat, all_pins, pins_of, rim_slats, strip_slats }
import ./hand
import ./hints
import ./lattice { Cell, Strip }
import ./motion
import ./play
import ./scene
import ./showing
import ./tags { Tag }

live lattice = play.game.goal.lattice
live pins = all_pins(@lattice)

pub view Outline() {
  <g class="outline" aria-hidden="true">
    for cell in @lattice.cells key cell { <polygon points={diamond(motion.goal_pose, cell)}/> }
    for slat in rim_slats(@lattice) key slat { <SlatLine pose={motion.goal_pose} slat={slat}/> }
  </g>
}

pub view WallView() {
  <g class="wall">
    for cell in @lattice.cells key cell {
      <polygon
        class="cell"
        class.lit={scene.lit.any(strip => cell.is_in(strip))}
        points={diamond(motion.pose, cell)}
      />
    }
    <Panels/>
    if complaints.current is some(:refusal(:inside_out(cell))) { <Jam cell={cell}/> }
    for strip in 0..@lattice.strip_count { <Slats strip={strip}/> }
    for pin in @pins key pin {
      point = motion.pose.at(pin)
      <circle class="pin" cx={point.x} cy={point.y} r="3.6"/>
    }
    if hand.brace is some(brace) { <Openings brace={brace}/> }
    if showing.is_on or not play.is_solved {
      for strip in 0..@lattice.strip_count { <Tag strip={strip}/> }
      <Studs/>
    }
    if (showing.next_move else hints.hint) is some(move) { <Beacons move={move}/> }
    if hand.brace is some(brace) { <Places brace={brace}/> }
  </g>
}

// Marks the diamond that stopped a swing. A dent in the rim has only three of its corners.
view Jam(cell: Cell) {
  live corners = pins_of(cell).filter(pin => @pins.has(pin)).map(pin => motion.pose.at(pin))

  <pattern id="stripes" width="12" height="12" patternUnits="userSpaceOnUse">
    <rect width="12" height="12" fill="#fff"/>
    <path d="M-3 3l6-6M0 12L12 0M9 15l6-6" stroke="#e0102f" stroke-width="4.5"/>
  </pattern>
  <polygon class="jam" points={points(@corners)}/>
}

view Slats(strip: Strip) {
  live slats = strip_slats(@lattice, strip)

  <g
    class="slats"
    class.lit={scene.lit.has(strip)}
    data-strip={strip}
    on.pointerdown={hand.grab_strip(strip, event)}
    on.pointermove={hand.hover(strip, event)}
    on.pointerleave={hand.stop_hovering()}
  >
    for slat in @slats key slat {
      <SlatLine class="reach" pose={motion.pose} slat={slat}/>
      <SlatLine class="edge" pose={motion.pose} slat={slat}/>
      <SlatLine class="wood" pose={motion.pose} slat={slat}/>
    }
  </g>
}

view SlatLine(pose: Pose, slat: Slat, ...line) {
  live from = pose.at(slat.from)
  live to = pose.at(slat.to)

  <line x1={@from.x} y1={@from.y} x2={@to.x} y2={@to.y} .../>
}

pub fn diamond(pose: Pose, cell: Cell) -> Text { points(pose.corners(cell)) }

fn points(corners: [Point]) -> Text {
  corners.map(corner => "{corner.x.to_fixed(2)},{corner.y.to_fixed(2)}").join(" ")
}
