// What the player is pointing at, and holding. A drag is only a preview until it's let go.
// Nothing here changes the game: a gesture that asks for a move returns it, for commands to make.
import ./complaints
import ./game { Move }
import ./geometry { Point }
import ./lattice { Cell, Strip }
import ./play
import ./sound

const pixels_per_notch = 26.0

// A press that wanders less than this many pixels isn't a drag.
const drag_threshold = 6.0

// A finger can't always reach the very last pixel, so the screen's edge is this wide.
const edge_width = 16.0
const time_per_notch_at_edge = 600ms

// Only one thing is held at a time, and only by the pointer that took hold of it.
// `edge` is -1 or 1 while a strip is pulled against the screen's left or right edge, and `gained`
// is the turn that it has made by waiting there.
data Grip { pointer: Int, start: Point, held: Held, edge: Int = 0, gained: Int = 0 }
type Held = strip(Strip, turn: Int) | brace(Size, dragged_to: Point?)

// This is what was last clicked. A chosen brace stays in its cell until it's given another.
// One that a hint offered is in hand too, but the player's first click on it doesn't put it back.
type Choice = nothing | strip(Strip) | brace(Size, is_offered: Bool)

var grip: Grip? = none
var choice = Choice.nothing
var hovered: Strip? = none

// The cell that the brace in hand is over. The pointer may have chosen it, or the focus.
pub var aim: Cell? = none

// The strip that a drag, a key or a button would swing.
pub live strip: Strip? = match (@grip?.held, @choice) {
  _ if play.is_solved => none
  (some(:strip(strip, _)), _) => strip
  (some(:brace(_, _)), _) | (none, :brace(_, _)) => none
  (none, :strip(strip)) => @hovered else strip
  (none, :nothing) => @hovered
}

pub live brace: Size? = match (@grip?.held, @choice) {
  (some(:brace(brace, _)), _) | (none, :brace(brace, _)) => brace
  else => none
}

pub live dragged_brace: Point? = if @grip?.held is some(:brace(_, point)) { point } else { none }

// The move that letting go now would ask for.
pub live preview: Move? = match (@grip?.held, @brace, @aim) {
  (some(:strip(strip, turn)), _, _) => :swing(strip, turn)
  (_, some(brace), some(cell)) => :shift(brace, cell)
  else => none
}

pub fn hover(strip: Strip, event: PointerEvent) {
  if not event.touch and @grip is none { @hovered = strip }
}

pub fn stop_hovering() { @hovered = none }

// Drops whatever is held, without making a move.
pub fn empty() {
  @grip = none
  @choice = :nothing
  @hovered = none
  @aim = none
}

// When it's the player who drops it, the tray's complaint goes too.
pub fn let_go() {
  empty()
  complaints.clear()
}

// The browser took the pointer away before it was released, so its drag comes to nothing.
pub fn interrupt(event: PointerEvent) {
  if @grip?.pointer == event.id { let_go() }
}

// A button that's released in another window may never be reported.
task let_go_on_leaving {
  run while @grip is not none

  await Window.wait_for(["blur"])
  let_go()
}

// A click away from the wall lets go, but it can't leave a brace there.
pub fn click_away() {
  if @grip is not none { return }
  had_brace = @brace is not none
  let_go()
  if had_brace { complaints.show_refusal(:no_such_place) }
}

fn choose(choice: Choice) {
  @choice = choice
  @hovered = none
  @aim = none
  complaints.clear()
}

pub fn choose_strip(strip: Strip) {
  if @grip is none { choose(:strip(strip)) }
}

// Tab may have to pass the tags to get from a hinted brace to its diamond.
pub fn focus_strip(strip: Strip) {
  if @choice is not :brace(_, true) { choose_strip(strip) }
}

pub fn nudge(direction: Int) -> Move? {
  if @grip is not none { return none }
  chosen = try @strip
  choose(:strip(chosen))
  :swing(chosen, direction)
}

pub fn offer_brace(brace: Size) { choose(:brace(brace, true)) }

pub fn toggle_brace(brace: Size) {
  if @grip is not none or play.is_solved { return }
  choose(if @choice == :brace(brace, false) { :nothing } else { :brace(brace, false) })
}

pub fn aim_at(cell: Cell?) {
  if @grip is none { @aim = cell }
}

pub fn place_brace(cell: Cell) -> Move? {
  if @grip is not none { return none }
  :brace(chosen, _) = @choice else return none
  choose(:nothing)
  :shift(chosen, cell)
}

pub fn grab_strip(strip: Strip, event: PointerEvent) {
  if grab(:strip(strip, 0), event) { choose(:strip(strip)) }
}

pub fn grab_brace(brace: Size, event: PointerEvent) {
  if grab(:brace(brace, none), event) { @aim = none }
}

fn grab(held: Held, event: PointerEvent) -> Bool {
  if event.button != 0 or @grip is not none or play.is_solved { return false }
  @grip = Grip { pointer: event.id, start: Point { x: event.client_x, y: event.client_y }, held }
  complaints.clear()
  true
}

// `point` is where the pointer is in the scene, and `cell` is the diamond there.
pub fn drag(event: PointerEvent, point: Point, cell: Cell?) {
  current = @grip else return
  if current.pointer != event.id { return }
  pixel = Point { x: event.client_x, y: event.client_y }
  match current.held {
    :strip(_, _) => {
      notches = ((pixel.x - current.start.x) / pixels_per_notch).round().to_int_clamped(-99, 99)
      pull(
        Grip { ..current, edge: edge_reached(current.start.x, pixel.x) },
        notches + current.gained,
      )
    }
    :brace(_, none) if pixel.distance_to(current.start) < drag_threshold => return
    :brace(brace, _) => {
      @grip = Grip { ..current, held: :brace(brace, point) }
      @aim = cell
    }
  }
}

fn edge_reached(from: F64, to: F64) -> Int {
  if to <= min(edge_width, from - drag_threshold) { return -1 }
  if to >= max(F64(Window.size().0) - edge_width, from + drag_threshold) { return 1 }
  0
}

// A strip follows the pointer as far as it may, and stays there if it's pulled further. At the
// screen's edge, it's always being pulled further.
fn pull(grip: Grip, wanted: Int) {
  :strip(held, last_turn) = grip.held else return
  (turn, refusal) = play.game.wall.pulled(held, wanted)
  match refusal else play.game.wall.obstacle(held, turn + grip.edge) {
    some(obstacle) => complaints.show_refusal(obstacle)
    none => complaints.clear()
  }

  if turn != last_turn { sound.notch(play.game.wall.angles[held] + turn) }
  @grip = Grip { ..grip, held: :strip(held, turn) }
}

live edge = @grip?.edge else 0

task swing_on_at_edge {
  run while @edge != 0
  restart on @edge

  loop {
    await sleep(time_per_notch_at_edge)
    current = @grip else return
    :strip(held, turn) = current.held else return
    if play.game.wall.obstacle(held, turn + @edge) is none {
      pull(Grip { ..current, gained: current.gained + @edge }, turn + @edge)
    }
  }
}

pub fn release(event: PointerEvent) -> Move? {
  current = try @grip
  if current.pointer != event.id { return none }
  @grip = none
  match current.held {
    :strip(_, 0) => none
    :strip(strip, turn) => :swing(strip, turn)
    :brace(brace, some(_)) => drop_brace(brace, @aim)
    :brace(brace, none) => {
      toggle_brace(brace)
      none
    }
  }
}

fn drop_brace(brace: Size, cell: Cell?) -> Move? {
  choose(:nothing)
  to = cell else {
    complaints.show_refusal(:no_such_place)
    return none
  }

  if to == play.game.wall.braces[brace] { none } else { :shift(brace, to) }
}
