// The things that buttons, keys and gestures do.
import router
import ./bookmarks
import ./changes
import ./complaints
import ./day_results
import ./device
import ./following
import ./hand
import ./hints
import ./lattice { Cell }
import ./play
import ./puzzle { Puzzle }
import ./showing

pub type Overlay = level_map | help | share

pub var overlay: Overlay? = none

// What a command clears away before it acts. Each also lets go of what's in hand, which may not
// outlast the change, and that ends the tray's complaint.
table Clearing | stops_showing: Bool | forgets_hint: Bool {
  // These leave the game as it is, so its hint still holds, and the next keeps to the same route.
  for_sheet    | true                | false
  for_hint     | false               | false
  // These put another wall on the stage. Hint, Undo and Show me how can't act during a showing,
  // so they have none to stop.
  for_puzzle   | true                | true
  for_restart  | true                | true
  for_undo     | false               | true
  for_showing  | false               | true
}

fn clear(clearing: Clearing) {
  if clearing.stops_showing { showing.stop() }
  hand.let_go()
  if clearing.forgets_hint { hints.forget() }
}

pub fn show(overlay: Overlay?) {
  clear(:for_sheet)
  @overlay = overlay
}

pub fn undo() {
  if showing.is_on { return }
  clear(:for_undo)
  changes.undo()
}

pub fn restart() {
  clear(:for_restart)
  changes.restart()
}

pub fn show_how() {
  clear(:for_showing)
  showing.start()
}

// The hinted strip or brace is put in hand, ready for a key or a click.
pub fn hint() {
  if play.is_solved { return }
  following.catch_up_if_unfinished()
  clear(:for_hint)
  hints.ask()
  match hints.hint {
    some(:swing(strip, _)) => hand.choose_strip(strip)
    some(:shift(brace, _)) => {
      hand.offer_brace(brace)

      // The free diamonds come just after the braces. From Hint, Tab would leave the page first.
      Window.focus("brace-{brace}")
    }
    none => panic("An unfinished wall has no hint.")
  }
}

// If the puzzle is already under way, it carries on as it is.
pub fn open(puzzle: Puzzle) {
  if puzzle != play.puzzle or play.is_solved {
    enter(puzzle)
  } else {
    following.catch_up_if_unfinished()
  }

  bookmarks.set_last_level(puzzle)
  device.show_in_address(puzzle)
}

fn enter(puzzle: Puzzle) {
  clear(:for_puzzle)
  play.open(puzzle)
  day_results.note_new_puzzle()

  // A game that couldn't be saved may have been overtaken since.
  _ = following.catch_up()
}

// Only a new address runs this, so midnight changes nothing.
task follow_the_address {
  restart on router.fragment()

  link = device.link()
  wanted: Puzzle = match (link, play.puzzle) {
    (:day(day), _) => :day(day)
    (_, :level(level)) => :level(level)
    (_, :day(_)) => :level(bookmarks.last_level)
  }

  if wanted != play.puzzle or link is :no_wall(_) { show(none) }
  if wanted != play.puzzle { enter(wanted) }
  if link is :no_wall(reason) {
    complaints.show_no_wall(reason)
  } else {
    complaints.clear_no_wall()
  }
}

// These three make the move that a gesture asks for, if any. They clear nothing away, so a strip
// stays in hand for its next notch, and a hint counts down as it's followed.
pub fn nudge(direction: Int) {
  if hand.nudge(direction) is some(move) { changes.make(move) }
}

pub fn place_brace(cell: Cell) {
  if hand.place_brace(cell) is some(move) { changes.make(move) }
}

pub fn release(event: PointerEvent) {
  if hand.release(event) is some(move) { changes.make(move) }
}
