// Which wall is on the stage, and what's lit on it. Views take their wall from here, since it isn't
// always the player's own, which is `play.game.wall`.
import ./game { wall_after }
import ./hand
import ./lattice { Strip }
import ./play
import ./showing
import ./wall { Wall }

// The wall as the moves so far have left it: a showing's while that's on, and else the player's.
pub live standing_wall: Wall = showing.step?.wall else play.game.wall

// That wall as it would be if the player let go now. A refused move would leave it as it is.
pub live previewed_wall: Wall = match hand.preview {
  some(move) => wall_after(@standing_wall, move) catch _ { @standing_wall }
  none => @standing_wall
}

// Nothing can be in hand during a showing, so the two never compete.
live leading_strip: Strip? = match (hand.strip, hand.brace, showing.next_move) {
  (some(strip), _, _) | (_, _, some(:swing(strip, _))) => strip
  (_, some(brace), _) | (_, _, some(:shift(brace, _))) => @previewed_wall.braces[brace].rising
  else => none
}

// The strips that are about to swing, or that the brace which is on the move ties together.
pub live lit: List<Strip> = if @leading_strip is some(strip) {
  @previewed_wall.linked_to(strip)
} else {
  []
}
