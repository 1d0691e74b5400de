// What the player is pointing at, and holding. A drag is only a preview until it's let go.
import ./game { wall_after }
import ./lattice { Strip }
import ./play

const pixels_per_notch = 26.0

data Pull { pointer: Int, strip: Strip, start_x: F64, turn: Int = 0 }

var pull: Pull? = none
var selected: Strip? = none
var hovered: Strip? = none

// This is the strip that a drag, a key or a button would swing, and `lit` has all that would move.
pub live strip: Strip? = if @pull is some(pull) {
  pull.strip
} else if @hovered is none {
  @selected
} else {
  @hovered
}

pub live lit: List<Strip> = if @strip is some(strip) { play.game.wall.linked_to(strip) } else { [] }

// The wall as it would be if the player let go now.
pub live wall = match @pull {
  some(pull) => wall_after(play.game.wall, :swing(pull.strip, pull.turn)) catch _ {
    panic("A drag went past its strip's reach.")
  }
  none => play.game.wall
}

pub fn turn_left(strip: Strip) -> Int { play.game.goal.angles[strip] - @wall.angles[strip] }

pub fn hover(strip: Strip, event: PointerEvent) {
  if not event.touch and @pull is none { @hovered = strip }
}

pub fn stop_hovering() { @hovered = none }

pub fn select(strip: Strip) {
  if @pull is not none { return }
  @selected = strip
  @hovered = none
}

pub fn nudge(direction: Int) {
  if @pull is not none { return }
  chosen = @strip else return
  select(chosen)
  play.make(:swing(chosen, direction))
}

pub fn grab_strip(strip: Strip, event: PointerEvent) {
  if event.button != 0 or @pull is not none { return }
  select(strip)
  play.show_refusal(none)
  @pull = Pull { pointer: event.id, strip, start_x: event.client_x }
}

// The strip follows the pointer as far as it may, and stays there if it's pulled further.
pub fn drag(event: PointerEvent) {
  held = @pull else return
  if held.pointer != event.id { return }
  before = play.game.wall
  wanted = ((event.client_x - held.start_x) / pixels_per_notch).round().to_int_clamped(-99, 99)
  turn = wanted.clamp(before.reach(held.strip, -1), before.reach(held.strip, 1))
  next_notch = turn + (wanted - turn).clamp(-1, 1)
  play.show_refusal(before.obstacle(held.strip, next_notch))
  @pull = Pull { ..held, turn }
}

pub fn release(event: PointerEvent) {
  held = @pull else return
  if held.pointer != event.id { return }
  @pull = none
  if held.turn != 0 { play.make(:swing(held.strip, held.turn)) }
}

// Drops whatever is held, without making a move.
pub fn let_go() {
  @pull = none
  @selected = none
  @hovered = none
  play.show_refusal(none)
}
