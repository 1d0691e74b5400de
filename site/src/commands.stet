// The things that buttons do. Each first drops what's in hand, which may not outlast the change.
import ./hand
import ./hints
import ./levels { Level }
import ./play

pub type Overlay = level_map | help

pub var overlay: Overlay? = none

pub fn show(overlay: Overlay?) {
  hand.let_go()
  @overlay = overlay
}

pub fn undo() {
  hand.let_go()
  hints.forget()
  play.undo()
}

pub fn open(level: Level) {
  hand.let_go()
  hints.forget()
  play.open(level)
}

pub fn restart() {
  hand.let_go()
  hints.forget()
  play.restart()
}

// The hinted strip or brace is put in hand, ready for a key or a click.
pub fn hint() {
  if play.is_solved { return }
  hand.let_go()
  hints.ask()
  match hints.hint {
    some(:swing(strip, _)) => hand.choose_strip(strip)
    some(:shift(brace, _)) => {
      hand.offer_brace(brace)

      // The free diamonds come just after the braces. From Hint, Tab would leave the page first.
      Window.focus("brace-{brace}")
    }
    none => panic("An unfinished wall has no hint.")
  }
}
