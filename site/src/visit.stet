// One stay on a level: its game, and any that Restart has cleared and Undo could bring back.
import ./game { Game, Move, is_unfinished, stops_at_goal, undone }

pub type Visit { pub readonly game: Game, cleared: Game? = none }
  // Play stops at the goal, so any game that isn't there is one that can be kept.
  claim stops_at_goal(@game)
  // Bringing a game back never throws moves away, or finishes the level.
  claim if @cleared is some(cleared) {
    @game == cleared.restarted() and cleared.move_count() > 0 and is_unfinished(cleared)
  }

pub fn Visit.new(game: Game) -> Visit {
  proved require stops_at_goal(game)
  claim result.game == game and result.cleared is none

  Visit { game }
}

pub fn Visit.can_undo(self) -> Bool { @game.move_count() > 0 or @cleared is not none }

pub fn Visit.play(edit self, move: Move) {
  require not @game.is_solved()

  // Only a move that's really made loses the cleared game.
  claim @cleared == (if @game == old @game { old @cleared } else { none })

  @game.play(move)
  if @game.move_count() > 0 { @cleared = none }
}

pub fn Visit.restart(edit self) {
  claim @game == (old @game).restarted()
  claim @cleared == (if (old @game).is_under_way() { some(old @game) } else { old @cleared })

  if @game.is_under_way() { @cleared = @game }
  @game = @game.restarted()
}

pub fn Visit.undo(edit self) {
  claim @cleared is none
  claim @game == (old @cleared else undone(old @game))

  // So it's only a move that can earn a result.
  claim if (old self).can_undo() { not @game.is_solved() }

  if @cleared.take() is some(cleared) { @game = cleared } else { @game.undo() }
}
