// Several tabs of one browser.
import random
import test_tabs { BrowserTab, css, wait }
import ./game { Game, Move }
import ./helpers {
  drawn_angles, first_angles, kept_marks, make, message, move_brace, moves, open_level, open_muted,
}
import ./kept { text_of }
import ./puzzle { Puzzle }
import ./shelf

with test_tabs

fn swing_all(tab: BrowserTab, swings: [(Size, Int)]) {
  for (strip, turn) in swings { make(tab, :swing(strip, turn)) }
}

test "two tabs on one level show one game, through a move, a reload, Undo and Restart" {
  (one, other) = (open_muted(), open_muted())
  swing_all(one, [(0, -1), (2, -2), (0, -1), (3, 2)])
  wait(1s)
  expect moves(other) == "4" and drawn_angles(other) == [-60, -60, -60, -60, 60, 30, 60, 60]
  make(other, :swing(5, 1))
  one.reload()
  expect moves(one) == "5" and moves(other) == "5"
  for (key, count) in [("z", "4"), ("r", "0"), ("z", "4")] {
    one.press(key)
    wait(1s)
    expect moves(one) == count and moves(other) == count
    expect drawn_angles(other) == drawn_angles(one)
  }

  other.press("l")
  expect other.texts(css("#total")) == ["0 of 36 stars"]
}

test "a finish stays while another tab begins that wall, and Play again or Undo opens its game" {
  (one, other) = (open_muted(), open_muted())
  swing_all(one, [(0, -2), (2, -2), (3, 2), (5, 2)])
  wait(1s)
  expect one.count(css(".result .earned")) == 3
  expect moves(other) == "0" and drawn_angles(other) == first_angles and other.is_disabled("Undo")
  swing_all(other, [(0, -1), (2, -2)])
  expect one.count(css(".result .earned")) == 3 and moves(one) == "4"
  expect kept_marks(one) == ["1: 2 moves so far"]
  if each("Play again", "Undo") == "Undo" { one.press("z") } else { one.click("Play again") }
  wait(1s)
  expect moves(one) == "2" and moves(other) == "2"
  expect drawn_angles(one) == [-45, -45, -60, -90, 75, 30, 30, 30]
  one.press("l")
  expect one.texts(css("#level-1 small")) == ["Best 4, par 4"]
}

// What a tab shows of its game. The tags' labels give the angles without waiting for a glide.
fn game_shown(tab: BrowserTab) -> List<Text> {
  tags = List.filled_by(tab.count(css(".tag")), strip => tab.name_of(css("#strip-{strip}")))
  tags + [moves(tab)]
}

test "however three tabs take turns, each unfinished one shows what a new tab would" {
  set_time_limit(120s)
  tabs = [open_muted(), open_muted(), open_muted()]
  fresh = open_muted()
  for tab in tabs { tab.set_frame_rate(4) }
  var dice = random.new(each(1..=3)), fewest: Int? = none
  for _ in 0..40 {
    tab = tabs[dice.below(3)]
    match dice.below(10) {
      0 => tab.press("r")
      1 => tab.press("z")
      2 => tab.reload()
      _ if tab.is_visible("Play again") => {}
      3 => make(tab, :swing(dice.below(8), -1))
      else => follow_hint_by_keys(tab)
    }

    if tab.is_visible("Play again") and moves(tab).to_int() is some(count) {
      fewest = min(count, fewest else count)
    }

    fresh.reload()
    for other in tabs.filter(other => not other.is_visible("Play again")) {
      expect game_shown(other) == game_shown(fresh)
    }
  }

  // The only results are those of the finishes that were played.
  best = fewest else panic("No tab finished.")
  fresh.press("l")
  expect fresh.texts(css(".tile small", showing: "Best")) == ["Best {best}, par 4"]
}

// It goes one notch of the way, so that the tabs adjust each other's moves.
fn follow_hint_by_keys(tab: BrowserTab) {
  tab.press("h")
  hint = message(tab)
  if hint.cut_text("That's at ").1 is some(place) {
    tab.press_in("Move the brace to {place.replace(".", "")}", "enter")
  } else {
    tab.press(if hint.ends_with("left.") { "left" } else { "right" })
  }
}

fn played(puzzle: Puzzle, made: [Move]) -> Game {
  var game = puzzle.new_game()
  for move in made { game.play(move) }
  game
}

type Act = swing | shift | undo | restart | hint | choose_it_again

test "a tab that slept through another's moves shows them at its next act, and replaces nothing" {
  tab = open_muted()
  make(tab, :swing(0, -1))
  key = shelf.key_for(:level(:first_fold))
  newer = text_of(played(:level(:first_fold), [:swing(0, -1), :swing(2, -2), :swing(3, 2)]))
  tab.store(:local, key, newer, is_heard: false)
  match each(Act.all) {
    :swing => make(tab, :swing(5, 1))
    :shift => move_brace(tab, "B and E", "C and F")
    :undo => tab.press("z")
    :restart => tab.press("r")
    :hint => tab.press("h")
    :choose_it_again => open_level(tab, 1)
  }

  expect tab.stored(:local, key) == newer and moves(tab) == "3"
}
