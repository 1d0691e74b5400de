// The things that buttons do. Each first drops what's in hand, which may not outlast the change.
import router
import ./bookmarks
import ./changes
import ./complaints
import ./day_results
import ./device
import ./following
import ./hand
import ./hints
import ./lattice { Cell }
import ./play
import ./puzzle { Puzzle }
import ./showing

pub type Overlay = level_map | help | share

pub var overlay: Overlay? = none

pub fn show(overlay: Overlay?) {
  showing.stop()
  hand.let_go()
  @overlay = overlay
}

pub fn nudge(direction: Int) {
  if hand.nudge(direction) is some(move) { changes.make(move) }
}

pub fn place_brace(cell: Cell) {
  if hand.place_brace(cell) is some(move) { changes.make(move) }
}

pub fn release(event: PointerEvent) {
  if hand.release(event) is some(move) { changes.make(move) }
}

pub fn undo() {
  if showing.is_on { return }
  hand.let_go()
  hints.forget()
  changes.undo()
}

// If the puzzle is already under way, it carries on as it is.
pub fn open(puzzle: Puzzle) {
  if puzzle != play.puzzle or play.is_solved {
    enter(puzzle)
  } else {
    following.catch_up_if_unfinished()
  }

  bookmarks.set_last_level(puzzle)
  device.show_in_address(puzzle)
}

fn enter(puzzle: Puzzle) {
  showing.stop()
  hand.let_go()
  hints.forget()
  play.open(puzzle)
  day_results.note_new_puzzle()

  // A game that couldn't be saved may have been overtaken since.
  _ = following.catch_up()
}

// Only a new address runs this, so midnight changes nothing.
task follow_the_address {
  restart on router.fragment()

  link = device.link()
  wanted: Puzzle = match (link, play.puzzle) {
    (:day(day), _) => :day(day)
    (_, :level(level)) => :level(level)
    (_, :day(_)) => :level(bookmarks.last_level)
  }

  if wanted != play.puzzle or link is :no_wall(_) { show(none) }
  if wanted != play.puzzle { enter(wanted) }
  if link is :no_wall(reason) {
    complaints.show_no_wall(reason)
  } else {
    complaints.clear_no_wall()
  }
}

pub fn restart() {
  showing.stop()
  hand.let_go()
  hints.forget()
  changes.restart()
}

pub fn show_how() {
  hand.let_go()
  hints.forget()
  showing.start()
}

// The hinted strip or brace is put in hand, ready for a key or a click.
pub fn hint() {
  if play.is_solved { return }
  following.catch_up_if_unfinished()
  hand.let_go()
  hints.ask()
  match hints.hint {
    some(:swing(strip, _)) => hand.choose_strip(strip)
    some(:shift(brace, _)) => {
      hand.offer_brace(brace)

      // The free diamonds come just after the braces. From Hint, Tab would leave the page first.
      Window.focus("brace-{brace}")
    }
    none => panic("An unfinished wall has no hint.")
  }
}
