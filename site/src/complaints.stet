// What the tray has to say against the last thing that was tried. It has one complaint at a time.
import ./link { NoWall }
import ./sound
import ./wall { Refusal }

pub type Complaint = refusal(Refusal) | no_wall(NoWall)

pub var current: Complaint? = none

// A drag that's held against the same obstacle sounds only once.
pub fn show_refusal(refusal: Refusal) {
  if @current != :refusal(refusal) { sound.refusal() }
  @current = :refusal(refusal)
}

pub fn show_no_wall(reason: NoWall) { @current = :no_wall(reason) }

// The player has gone on to something else, which ends either kind.
pub fn clear() { @current = none }

pub fn clear_refusal() {
  if @current is some(:refusal(_)) { clear() }
}

pub fn clear_no_wall() {
  if @current is some(:no_wall(_)) { clear() }
}
