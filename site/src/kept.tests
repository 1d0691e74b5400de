import ./lattice { Cell }
import ./levels { Level }

fn half_played() -> Game {
  var game = Level.first_fold.new_game()
  for move in [Move.swing(0, -2), :shift(0, Cell { rising: 2, falling: 5 }), :swing(3, 1)] {
    game.play(move)
  }

  game
}

// Players have text like this, so it has to go on opening.
const half_played_text =
  `{"moves":[{"swing":[0,-2]},{"shift":[0,{"rising":2,"falling":5}]},{"swing":[3,1]}],`
    + `"checksum":1116992720}`

test "a game's text opens as that game, on its own level and on no other" {
  expect text_of(half_played()) == half_played_text
  for level in Level.all {
    expected = if level == :first_fold { some(half_played()) } else { none }
    expect game_in(half_played_text, level.new_game()) == expected
  }
}

test "a text with any one character changed or lost, or cut short, never opens as another game" {
  start = Level.first_fold.new_game()
  for at in 0..half_played_text.size {
    (before, after) = (half_played_text[..at], half_played_text[at + 1..])
    expect game_in(before, start) is none
    for letter in ["", "-", "0", "1", "2", "3", "4", "5", "6", "7", "8", "9", "]", "x"] {
      text = "{before}{letter}{after}"
      expect text == half_played_text or game_in(text, start) is none
    }
  }
}

test "an illegal move is refused, even with the right checksum" {
  start = Level.first_fold.new_game()
  for (turn, is_legal) in [(3, true), (4, false)] {
    moves: List<Move> = [:swing(2, turn)]
    text = json.encode(Kept { moves, checksum: checksum(start, moves) })
    expect (game_in(text, start) is not none) == is_legal
  }
}
