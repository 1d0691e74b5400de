// Each strip has a tag on its top slat. It's the strip's handle, and says how far it has to swing.
import ./geometry { Point, strip_slats, tag_place }
import ./hand
import ./lattice { Strip }
import ./motion
import ./play
import ./scene
import ./showing
import ./words

live top_slats = List.filled_by(@lattice.strip_count, strip => strip_slats(@lattice, strip)[0])
live lattice = play.game.goal.lattice

pub fn tag_center(strip: Strip) -> Point { motion.pose.along(@top_slats[strip], tag_place) }

pub view Tag(strip: Strip) {
  live center = tag_center(strip)
  live turn = play.game.goal.angles[strip] - scene.previewed_wall.angles[strip]
  live linked = scene.standing_wall.linked_to(strip)

  <g
    id="strip-{strip}"
    class="tag"
    class.lit={scene.lit.has(strip)}
    class.done={@turn == 0}
    transform="translate({@center.x} {@center.y})"
    role="button"
    tabindex={if showing.is_on { -1 } else { 0 }}
    aria-disabled={showing.is_on}
    aria-label={words.describe_strip(strip, @turn, @linked)}
    on.focus={hand.focus_strip(strip)}
    on.keydown.enter={hand.choose_strip(strip)}
    on.keydown.space.prevent={hand.choose_strip(strip)}
    on.pointerdown={hand.grab_strip(strip, event)}
    on.pointermove={hand.hover(strip, event)}
    on.pointerleave={hand.stop_hovering()}
  >
    <g class="sized">
      <g class="face">
        <circle class="ring" r="23"/>
        <circle class="disc" r="18"/>
        <Reading turn={@turn}/>
      </g>
    </g>
  </g>
}

view Reading(turn: Int) {
  if turn == 0 {
    <path class="tick" d="M-7 0l5 6 9-11"/>
  } else {
    <path class="arrow" d={if turn < 0 { "M-14 0l8-7v14z" } else { "M14 0l-8-7v14z" }}/>
    <text x={if turn < 0 { 4 } else { -4 }} y="7" class.long={turn.abs() > 9}>
      {turn.abs()}
    </text>
  }
}
