// The hint that's showing, and the route that it came from.
import ./day_results
import ./diary
import ./game { Move }
import ./play
import ./route { Leg, route }

var legs: List<Leg> = []
var asked: Leg? = none

// A hint goes when it has been followed, or when some other move is made.
pub live hint: Move? = if @asked is some(leg) { leg.move_from(play.game.wall) } else { none }

pub fn ask() {
  // A day's hint is noted before it can be shown.
  claim if play.puzzle is :day(day) { diary.note_hint(day) called }

  day_results.note_hint()
  if next_leg() is none { @legs = route(play.game) }
  @asked = next_leg()
}

pub fn forget() {
  @legs = []
  @asked = none
}

fn next_leg() -> Leg? {
  @legs.last_where(leg => leg.move_from(play.game.wall) is not none)
}
