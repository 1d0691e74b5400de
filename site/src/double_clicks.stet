// When a click changes the screen, the second of a double click would land on something that the
// player never aimed at. So it's stopped here, before it reaches any control.
//
// Stet drops it too, but only if the browser counts the two clicks as a pair. This goes by their
// time and place.
import browser
import ./commands
import ./play
import ./puzzle { Puzzle }
import ./showing

const longest_gap = 500ms

// These are how many pixels the second press may be from the first.
const mouse_slip = 10.0
const finger_slip = 30.0

data Screen { puzzle: Puzzle, is_solved: Bool, is_showing: Bool, overlay: commands.Overlay? }
data Click { event: MouseEvent, time: MonotonicTime, aimed_at: Screen }

live screen = Screen {
  puzzle: play.puzzle,
  is_solved: play.is_solved,
  is_showing: showing.is_on,
  overlay: commands.overlay,
}

var last_click: Click? = none
var is_stray = false

pub fn stop_strays() {
  document.on_pointerdown(event => press(event), capture: true)

  // This is the event that would move the focus.
  document.on_mousedown(event => stop_if_stray(event), capture: true)
  document.on_click(event => click(event), capture: true)
}

fn press(event: browser.PointerEvent) {
  @is_stray = @last_click is some(first)
    and first.aimed_at != @screen
    and Clock.monotonic() - first.time < longest_gap
    and is_near(event, first.event)

  stop_if_stray(event)
}

fn click(event: MouseEvent) {
  is_by_key = event.detail == 0
  if is_by_key { return }
  stop_if_stray(event)
  if not @is_stray {
    @last_click = Click { event, time: Clock.monotonic(), aimed_at: @screen }
  }
}

fn stop_if_stray(event: MouseEvent) {
  if not @is_stray { return }
  event.stop_propagation()
  event.prevent_default()
}

fn is_near(second: browser.PointerEvent, first: MouseEvent) -> Bool {
  slip = if second.pointer_type == "mouse" { mouse_slip } else { finger_slip }
  (second.client_x - first.client_x).hypot(second.client_y - first.client_y) < slip
}
