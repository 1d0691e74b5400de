// A brace is a painted panel that fills its diamond, with a stud to pick it up by.
//
// A panel and a stud each have an empty `on.pointermove`, since only an element that has one holds
// on to the pointer through a drag. The moves bubble up to the stage, which handles them.
import ./commands
import ./geometry { Point, ring_radius }
import ./hand
import ./lattice { Cell }
import ./motion
import ./scene
import ./showing
import ./words

const dash_width = 3.0

// Panels go behind the slats.
pub view Panels() {
  for brace, cell in scene.previewed_wall.braces key brace {
    <g
      class="brace"
      class.lifted={hand.brace == brace}
      transform={onto(cell)}
      on.pointerdown={hand.grab_brace(brace, event)}
      on.pointermove={}
    >
      <rect class="panel" width="100" height="100"/>
      <path class="scroll" d="M17 17h66v66H17z"/>
      <path
        class="scroll"
        d="M50 28q14 0 11 11q11-3 11 11t-11 11q3 11-11 11t-11-11q-11 3-11-11t11-11q-3-11 11-11z"
      />
    </g>
  }
}

// Studs go in front of the slats, so that a brace can be picked up from the thinnest diamond.
pub view Studs() {
  for brace, cell in scene.previewed_wall.braces key brace {
    center = motion.pose.center(cell)
    <g
      id="brace-{brace}"
      class="stud"
      class.previewed={cell != scene.standing_wall.braces[brace]}
      transform="translate({center.x} {center.y})"
      role="button"
      tabindex={if showing.is_on { -1 } else { 0 }}
      aria-disabled={showing.is_on}
      aria-label="Brace at {words.crossing(scene.standing_wall.braces[brace])}"
      aria-pressed={hand.brace == brace}
      on.pointerdown={hand.grab_brace(brace, event)}
      on.pointermove={}
      on.keydown.enter={hand.toggle_brace(brace)}
      on.keydown.space.prevent={hand.toggle_brace(brace)}
    >
      <circle class="ring" r="16"/>
      <circle class="brass" r="9"/>
    </g>
  }
}

// While a brace is in hand, all of a free diamond takes it. These go behind the tags and the studs,
// which keep their own presses.
pub view Openings(brace: Size) {
  for cell in scene.standing_wall.free_cells() key cell {
    <rect
      class="opening"
      role="presentation"
      transform={onto(cell)}
      width="100"
      height="100"
      on.pointerenter={if not event.touch { hand.aim_at(cell) }}
      on.pointerleave={hand.aim_at(none)}
      on.click={place(brace, cell)}
    />
  }
}

// Each free diamond's ring goes in front of everything, so that the thinnest can take a brace.
pub view Places(brace: Size) {
  for cell in scene.standing_wall.free_cells() key cell {
    center = motion.pose.center(cell)
    <g
      class="place"
      role="button"
      tabindex="0"
      aria-label="Move the brace to {words.crossing(cell)}"
      on.pointerenter={if not event.touch { hand.aim_at(cell) }}
      on.pointerleave={hand.aim_at(none)}
      on.focus={hand.aim_at(cell)}
      on.blur={hand.aim_at(none)}
      on.click={place(brace, cell)}
      on.keydown.enter={place(brace, hand.aim else cell)}
      on.keydown.space.prevent={place(brace, hand.aim else cell)}
    >
      // Without this disc, a click would fall through the gaps between the dashes. It's an ellipse
      // so that the ring is the only circle here, which is how braces.css and the tests find it.
      <ellipse cx={center.x} cy={center.y} rx={ring_radius} ry={ring_radius} fill="transparent"/>
      <circle
        cx={center.x}
        cy={center.y}
        r={ring_radius - dash_width / 2}
        stroke-width={dash_width}
      />
    </g>
  }
  if hand.dragged_brace is some(point) {
    <Tether from={motion.pose.center(scene.previewed_wall.braces[brace])} to={point}/>
  }
}

fn place(brace: Size, cell: Cell) {
  Window.focus("brace-{brace}")
  commands.place_brace(cell)
}

// A brace never leaves the wall, so a cord joins it to the pointer that's dragging it.
view Tether(from: Point, to: Point) {
  <g class="tether">
    <line x1={from.x} y1={from.y} x2={to.x} y2={to.y}/>
    <circle class="brass" cx={to.x} cy={to.y} r="9"/>
  </g>
}

// Skews a square that's 100 wide onto a cell.
fn onto(cell: Cell) -> Text {
  corners = motion.pose.corners(cell)
  left = corners[0]
  up = corners[1].minus(left).times(0.01)
  down = corners[3].minus(left).times(0.01)
  "matrix({up.x} {up.y} {down.x} {down.y} {left.x} {left.y})"
}
