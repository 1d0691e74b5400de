// Several tabs of one browser.
import random
import test_tabs { BrowserTab, becomes_true, css, wait }
import ./game { Game, Move }
import ./helpers/drawing { drawn_angles, first_angles }
import ./helpers/games {
  finish_day_slowly, make_a_move, solve_first_level, solve_first_level_slowly,
}
import ./helpers/gestures {
  carry, follow_hint_a_notch_by_keys, make_by_keys, move_brace_by_keys, pull_tag, swing_by_buttons,
}
import ./helpers/layout { middle_of }
import ./helpers/readings { best_shown, kept_marks, message, moves, title }
import ./helpers/visits { edit_address, open_level, open_muted }
import ./kept { text_of }
import ./levels { advice }
import ./puzzle { Puzzle }
import ./shelf

with test_tabs

fn swing_all(tab: BrowserTab, swings: [(Size, Int)]) {
  for (strip, turn) in swings { make_by_keys(tab, :swing(strip, turn)) }
}

test "two tabs on one level show one game, through a move, a reload, Undo and Restart" {
  (one, other) = (open_muted(), open_muted())
  swing_all(one, [(0, -1), (2, -2), (0, -1), (3, 2)])
  wait(1s)
  expect moves(other) == "4" and drawn_angles(other) == [-60, -60, -60, -60, 60, 30, 60, 60]
  make_by_keys(other, :swing(5, 1))
  one.reload()
  expect moves(one) == "5" and moves(other) == "5"
  for (key, count) in [("z", "4"), ("r", "0"), ("z", "4")] {
    one.press(key)
    wait(1s)
    expect moves(one) == count and moves(other) == count
    expect drawn_angles(other) == drawn_angles(one)
  }

  other.press("l")
  expect other.texts(css("#total")) == ["0 of 36 stars"]
}

test "a finish stays while another tab begins that wall, and Play again or Undo opens its game" {
  (one, other) = (open_muted(), open_muted())
  swing_all(one, [(0, -2), (2, -2), (3, 2), (5, 2)])
  wait(1s)
  expect one.count(css(".result .earned")) == 3
  expect moves(other) == "0" and drawn_angles(other) == first_angles and other.is_disabled("Undo")
  swing_all(other, [(0, -1), (2, -2)])
  expect one.count(css(".result .earned")) == 3 and moves(one) == "4"
  expect kept_marks(one) == ["1: 2 moves so far"]
  if each("Play again", "Undo") == "Undo" { one.press("z") } else { one.click("Play again") }
  wait(1s)
  expect moves(one) == "2" and moves(other) == "2"
  expect drawn_angles(one) == [-45, -45, -60, -90, 75, 30, 30, 30]
  one.press("l")
  expect one.texts(css("#level-1 small")) == ["Best 4, par 4"]
}

test "two tabs keep each other's games, and on one level they share one" {
  (one, other) = (open_muted(), open_muted())
  swing_by_buttons(one, 0, -2)
  open_level(other, 2)
  for key in ["z", "r"] { other.press(key) }
  swing_by_buttons(other, 0, 1)
  swing_by_buttons(one, 2, -2)
  for tab in [one, other] {
    expect kept_marks(tab) == ["1: 2 moves so far", "2: 1 move so far"]
  }

  open_level(other, 1)
  swing_by_buttons(other, 3, 1)
  expect moves(one) == "3" and moves(other) == "3"
  one.reload()
  expect moves(one) == "3" and drawn_angles(one) == [-60, -60, -60, -75, 60, 30, 45, 45]
}

test "two tabs keep each other's results" {
  (one, other) = (open_muted(), open_muted())
  other.click("Levels")
  other.click(css("#level-2"))
  solve_first_level(one)
  other.click("Brace at B and D")
  other.click("Move the brace to A and D")
  swing_by_buttons(other, 0, -2)
  swing_by_buttons(other, 2, 2)
  one.click("Levels")
  expect one.texts(css("#total")) == ["6 of 36 stars"]
  expect one.texts(css("main > header h2")) == ["1. First fold"]
}

// What a tab shows of its game. The tags' labels give the angles without waiting for a glide.
fn game_shown(tab: BrowserTab) -> List<Text> {
  tags = List.filled_by(tab.count(css(".tag")), strip => tab.name_of(css("#strip-{strip}")))
  tags + [moves(tab)]
}

test "however three tabs take turns, each unfinished one shows what a new tab would" {
  set_time_limit(480s)
  tabs = [open_muted(), open_muted(), open_muted()]
  fresh = open_muted()
  for tab in tabs { tab.set_frame_rate(4) }
  var dice = random.new(each(1..=3)), fewest: Int? = none
  for _ in 0..40 {
    tab = tabs[dice.below(3)]
    match dice.below(10) {
      0 => tab.press("r")
      1 => tab.press("z")
      2 => tab.reload()
      _ if tab.is_visible("Play again") => {}
      3 => make_by_keys(tab, :swing(dice.below(8), -1))
      else => follow_hint_a_notch_by_keys(tab)
    }

    if tab.is_visible("Play again") and moves(tab).to_int() is some(count) {
      fewest = min(count, fewest else count)
    }

    fresh.reload()
    for other in tabs.filter(other => not other.is_visible("Play again")) {
      expect game_shown(other) == game_shown(fresh)
    }
  }

  // The only results are those of the finishes that were played.
  best = fewest else panic("No tab finished.")
  fresh.press("l")
  expect fresh.texts(css(".tile small", showing: "Best")) == ["Best {best}, par 4"]
}

fn played(puzzle: Puzzle, made: [Move]) -> Game {
  var game = puzzle.new_game()
  for move in made { game.play(move) }
  game
}

type Act = swing | shift | undo | restart | hint | choose_it_again

test "a tab that slept through another's moves shows them at its next act, and replaces nothing" {
  tab = open_muted()
  make_by_keys(tab, :swing(0, -1))
  key = shelf.key_for(:level(:first_fold))
  newer = text_of(played(:level(:first_fold), [:swing(0, -1), :swing(2, -2), :swing(3, 2)]))
  tab.store(:local, key, newer, is_heard: false)
  match each(Act.all) {
    :swing => make_by_keys(tab, :swing(5, 1))
    :shift => move_brace_by_keys(tab, "Brace at B and E", "C and F")
    :undo => tab.press("z")
    :restart => tab.press("r")
    :hint => tab.press("h")
    :choose_it_again => open_level(tab, 1)
  }

  expect tab.stored(:local, key) == newer and moves(tab) == "3"
}

test "a tab that follows drops its hint, its cleared game and what's in hand, and no others do" {
  (one, other) = (open_muted(), open_muted())
  make_by_keys(one, :swing(5, 1))
  for key in ["r", "h"] { one.press(key) }
  open_level(other, 2)
  make_a_move(other)
  expect one.count(css(".beacon")) == 1 and one.count(css(".ruler")) == 1 and one.is_enabled("Undo")
  open_level(other, 1)
  make_by_keys(other, :swing(2, -1))
  other.press("z")
  expect one.count(css(".beacon")) == 0
    and one.count(css(".ruler")) == 0
    and one.is_disabled("Undo")
}

test "a drag that another tab interrupts comes to nothing" {
  (one, other) = (open_muted(), open_muted())
  if each("strip", "brace") == "strip" {
    pull_tag(one, 0, -2)
  } else {
    carry(one, "Brace at B and E", middle_of(one, css(".cell:nth-child(2)")))
  }

  make_by_keys(other, :swing(5, 1))
  expect becomes_true(1s, () => moves(one) == "1")
  one.pointer_up()
  expect moves(one) == "1" and game_shown(one) == game_shown(other)
}

test "a showing plays on while another tab begins that wall, and R then opens its game" {
  (one, other) = (open_muted(), open_muted())
  solve_first_level_slowly(one)
  one.press_in("Show me how", "enter")
  make_by_keys(other, :swing(2, -1))
  one.press("z")
  expect one.is_visible("Stop") and moves(one) == "5"
  one.press("r")
  expect game_shown(one) == game_shown(other) and moves(one) == "1"
}

test "a day's game is followed too, and its finish is the other tab's alone" {
  (one, other) = (open_muted(address: "/#day=2027-03-01"), open_muted(address: "/#day=2027-03-01"))
  make_a_move(other)
  expect game_shown(one) == game_shown(other) and moves(one) == "1"
  other.press("z")
  finish_day_slowly(other, "2027-03-01")
  expect moves(one) == "0" and not one.is_visible("Share") and best_shown(one) == "Best 7, no hints"
}

test "following leaves the reason that a link has no wall" {
  (one, other) = (open_muted(address: "/#day=soon"), open_muted())
  make_a_move(other)
  expect moves(one) == "1" and message(one).starts_with("There's no wall at that link")
}

test "following ends a refusal, with its stripes and the ruler" {
  (one, other) = (open_muted(), open_muted())
  make_by_keys(one, :swing(2, -4))
  expect message(one) == "No further: the striped half diamond would go flat and turn inside out."
  expect one.count(css(".jam")) == 1 and one.count(css(".ruler")) == 1
  make_by_keys(other, :swing(5, 1))
  expect moves(one) == "2" and message(one) == advice(:first_fold)
  expect one.count(css(".jam, .ruler")) == 0
}

test "another tab's move ends a newcomer's advice, and its Undo doesn't bring that back" {
  first_advice = "Drag the tags and the braces."
  (one, other) = (open_muted(address: "/#day=2027-02-28"), open_muted(address: "/#day=2027-02-28"))
  expect one.is_visible(first_advice) and other.is_visible(first_advice)
  make_by_keys(other, :swing(0, -1))
  expect moves(one) == "1" and not one.is_visible(first_advice)
  other.press("z")
  expect moves(one) == "0" and not one.is_visible(first_advice)
}

test "a tab follows behind its Levels sheet, which marks that game only when it's opened again" {
  (one, other) = (open_muted(), open_muted())
  one.press("l")
  swing_all(other, [(0, -1), (2, -2)])
  expect one.count(css("dialog")) == 1 and one.count(css(".kept")) == 0
  expect one.count(css("#moves", text: "2")) == 1
  one.press("escape")
  expect kept_marks(one) == ["1: 2 moves so far"]
}

test "a sleeping tab's move doesn't bring back a game that has been finished or cleared" {
  tab = open_muted()
  swing_all(tab, [(0, -2), (2, -2), (3, 2), (5, 1)])
  tab.store(:local, shelf.key_for(:level(:first_fold)), none, is_heard: false)
  tab.press("right")
  expect moves(tab) == "0"
  tab.press("l")
  expect tab.texts(css("#total")) == ["0 of 36 stars"]
}

test "a tab that comes back into view shows what it slept through" {
  tab = open_muted()
  tab.hide()
  newer = text_of(played(:level(:first_fold), [:swing(0, -1)]))
  tab.store(:local, shelf.key_for(:level(:first_fold)), newer, is_heard: false)
  tab.show()
  expect moves(tab) == "1"
}

test "while the browser can't save, each tab keeps its own game, and then the first to save leads" {
  (one, other) = (open_muted(), open_muted())
  swing_all(one, [(0, -1), (2, -2)])
  one.set_storage_full(true)
  swing_all(one, [(0, -1), (3, 2)])
  expect moves(one) == "4" and moves(other) == "2"
  make_by_keys(other, :swing(5, 1))
  expect moves(one) == "4" and moves(other) == "3"
  is_away = each(false, true)
  if is_away { open_level(one, 2) }
  one.set_storage_full(false)
  make_by_keys(other, :swing(3, 1))
  if is_away { open_level(one, 1) }
  expect game_shown(one) == game_shown(other)
  other.press("r")
  expect moves(one) == "0"
}

test "a tab with no room for its game plays on, and leaves another's that did fit" {
  tab = open_muted()
  tab.set_storage_full(true)
  swing_all(tab, [(0, -1), (2, -2)])
  key = shelf.key_for(:level(:first_fold))
  shorter = text_of(played(:level(:first_fold), [:swing(5, 1)]))
  tab.store(:local, key, shorter)
  make_by_keys(tab, :swing(3, 2))
  expect moves(tab) == "3" and tab.stored(:local, key) == shorter
  tab.press("r")
  expect moves(tab) == "0" and tab.stored(:local, key) == shorter
}

test "a reload stays on its own level, and a new tab opens the last that was chosen or moved on" {
  (one, other) = (open_muted(), open_muted())
  open_level(other, 5)
  swing_all(one, [(0, -1), (2, -2)])
  third = open_muted()
  expect title(third) == "1. First fold" and moves(third) == "2"
  other.reload()
  expect title(other) == "5. A tight bundle"
  open_level(other, 6)
  one.reload()
  expect title(one) == "1. First fold" and moves(one) == "2"
  expect title(open_muted()) == "6. The wide arch"
}

type Deed = choose_another | choose_the_same | move | play_a_day | hint_and_reload

test "whatever two tabs do, no reload changes a wall, and a new tab opens the level last played" {
  tabs = [open_muted(), open_muted()]
  open_level(tabs[1], 2)
  var last = title(tabs[1])
  for at, tab in tabs {
    deed = each(Deed.all)
    match deed {
      :choose_another => open_level(tab, at + 3)
      :choose_the_same => open_level(tab, at + 1)
      :move => make_a_move(tab)
      :play_a_day => {
        edit_address(tab, "day=2027-02-2{at}")
        make_a_move(tab)
      }
      :hint_and_reload => {
        tab.press("h")
        tab.reload()
      }
    }

    if deed is :choose_another | :choose_the_same | :move { last = title(tab) }
  }

  for tab in tabs {
    before = title(tab)
    tab.reload()
    expect title(tab) == before
  }

  expect title(open_muted()) == last
}

test "a move makes its level the last one, though its tab slept through another's choice" {
  tab = open_muted()
  open_level(tab, 2)
  tab.store(:local, "lattice-wall-last-level", `"home"`, is_heard: false)
  make_a_move(tab)
  expect title(open_muted()) == "2. The lambs' door"
}
