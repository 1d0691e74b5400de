// The things that buttons do. Each first drops what's in hand, which may not outlast the change.
import ./hand
import ./levels { Level }
import ./play

pub type Overlay = level_map

pub var overlay: Overlay? = none

pub fn show(overlay: Overlay?) {
  hand.let_go()
  @overlay = overlay
}

pub fn undo() {
  hand.let_go()
  play.undo()
}

pub fn open(level: Level) {
  hand.let_go()
  play.start(level)
}

pub fn restart() { open(play.level) }
