import test_tabs { BoundingBox, BrowserTab, css, role, wait }
import ./helpers/drawing {
  braced_cells, drawn_angles, first_angles, first_braces, lit_strips, panel_cells, spot_of,
}
import ./helpers/games {
  finish_28_february_slowly, finish_day, finish_day_slowly, make_a_move, solve_first_level_slowly,
}
import ./helpers/gestures {
  click_at, follow_hint_by_buttons, make_by_keys, move_brace_by_keys, pull_tag, tag,
}
import ./helpers/layout { are_apart, is_inside, middle_of }
import ./helpers/readings { all_saved, best_shown, message, moves, today_tile }
import ./helpers/visits { edit_address, open_level, open_muted }

with test_tabs

const first_goal: List<Int> = [-60, -60, -60, -60, 60, 60, 60, 60]

fn buttons(tab: BrowserTab) -> List<Text> { tab.texts(css(".tray button")) }

fn counter(tab: BrowserTab) -> Text { tab.texts(css(".step")).join("") }

fn stars(tab: BrowserTab) -> Int { tab.count(css(".result .earned")) }

fn watch(tab: BrowserTab) { tab.press_in("Show me how", "enter") }

fn is_ringed(tab: BrowserTab, target: Str) -> Bool {
  spot_of(tab, css(".beacon:first-child")).is_at(spot_of(tab, target))
}

// The corners of every diamond and brace, with the page's words and highlights. It's quicker than
// measuring slats.
fn picture(tab: BrowserTab) -> List<Text?> {
  cells = List.filled_by(tab.count(css(".cell")), at => css(".cell:nth-child({at + 1})"))
  braces = List.filled_by(tab.count(css(".brace")), at => css(".brace:nth-of-type({at + 1})"))
  cells.map(cell => tab.attribute(cell, "points"))
    + braces.map(brace => tab.attribute(brace, "transform"))
    + tab.texts(css("main > header, .stage, .tray")).map(text => some(text))
    + [some("{tab.count(css(".beacon, .lit, .lifted, .place"))} marks")]
}

fn expect_nothing_moves(tab: BrowserTab) {
  before = picture(tab)
  for _ in 0..10 {
    wait(1s)
    expect picture(tab) == before
  }
}

test "Show me how points out each move for a second, makes it, and then gives the finish back" {
  tab = open_muted()
  solve_first_level_slowly(tab)
  expect buttons(tab) == ["Play again", "Show me how", "Next level"] and stars(tab) == 2
  wait(1s)
  tab.click("Show me how")
  var angles = first_angles
  expect drawn_angles(tab) == angles and braced_cells(tab) == first_braces
  for at, (name, lit, side) in [
    ("A", [0, 1, 4][..], "left"),
    ("C", [2], "left"),
    ("D", [3, 6, 7], "right"),
    ("F", [5], "right"),
  ] {
    words = "Move {at + 1} of 4 Swing the ringed tag 2 notches {side}. That's strip {name}."
    wait(900ms)
    expect message(tab) == words and drawn_angles(tab) == angles and lit_strips(tab) == lit
    expect tab.count(css(".beacon")) == 1 and is_ringed(tab, tag(lit[0]))
    before = angles[lit[0]]
    for strip in lit {
      angles[strip] += if side == "left" { -30 } else { 30 }
    }

    wait(170ms)
    expect 0 < (drawn_angles(tab)[lit[0]] - before).abs() < 30
    wait(830ms)
    expect message(tab) == words and drawn_angles(tab) == angles and lit_strips(tab) == []
    expect tab.count(css(".beacon, .solved, .result")) == 0
    expect buttons(tab) == ["Stop"] and moves(tab) == "5"
    wait(100ms)
  }

  wait(100ms)
  expect angles == first_goal and drawn_angles(tab) == first_goal
  expect buttons(tab) == ["Play again", "Show me how", "Next level"] and stars(tab) == 2
  expect message(tab) == "On the cart in 5 moves. It can be done in 4."
  expect tab.count(css(".solved")) == 1 and tab.count(css(".tag")) == 0
  tab.press("l")
  expect tab.texts(css("#level-1 small, #total")) == ["2 of 36 stars", "Best 5, par 4"]
  expect tab.count(css(".kept")) == 0
}

test "neither an unfinished wall nor a finish in par offers it" {
  tab = open_muted()
  for (strip, turn) in [(0, -2), (2, -2), (3, 2), (5, 2)] {
    expect buttons(tab).has("Hint") and not buttons(tab).has("Show me how")
    make_by_keys(tab, :swing(strip, turn))
  }

  expect buttons(tab) == ["Play again", "Next level"]
  tab.press("r")
  for strip in [0, 2, 0, 2, 0] { make_by_keys(tab, :swing(strip, -1)) }
  expect moves(tab) == "5" and not buttons(tab).has("Show me how")
}

test "it shows a brace's move, and Escape or Stop brings back the player's own braces" {
  tab = open_muted()
  open_level(tab, 2)
  make_by_keys(tab, :swing(2, 1))
  move_brace_by_keys(tab, "Brace at B and D", "A and D")
  make_by_keys(tab, :swing(2, 1))
  make_by_keys(tab, :swing(0, -2))
  watch(tab)
  expect braced_cells(tab) == ["BD", "CF"] and lit_strips(tab) == [1, 3]
  expect message(tab) == "Move 1 of 3 Move the ringed brace to the other ring. That's at A and D."
  expect tab.count(css(".beacon")) == 2 and is_ringed(tab, css("#brace-0"))
  second_ring = spot_of(tab, css(".beacon:last-child"))
  wait(1500ms)
  expect braced_cells(tab) == ["AD", "CF"] and spot_of(tab, css("#brace-0")).is_at(second_ring)
  wait(1s)
  expect counter(tab) == "Move 2 of 3" and lit_strips(tab) == [0, 3]
  wait(4s)
  watch(tab)
  wait(500ms)
  expect counter(tab) == "Move 1 of 3" and tab.is_focused("Stop")
  tab.press(each("escape", "enter"))
  expect drawn_angles(tab) == [-75, -45, -15, 15, 45, 75] and panel_cells(tab) == ["AD", "CF"]
  expect moves(tab) == "4" and stars(tab) == 2 and tab.is_focused("Show me how")
  expect_nothing_moves(tab)
}

test "Tab and Enter start it, Tab passes the wall by, and a late Enter only starts it again" {
  tab = open_muted()
  solve_first_level_slowly(tab)
  expect tab.is_focused("Next level")
  for key in ["shift+tab", "enter"] { tab.press(key) }
  expect tab.is_focused("Stop")
  tab.press("shift+tab")
  expect tab.is_focused(role(:button, "How to play"))
  tab.press("tab")
  wait(9s)
  tab.press("enter")
  expect counter(tab) == "Move 1 of 4"
}

test "a double click neither stops what it has started, nor starts what it has stopped" {
  tab = open_muted()
  solve_first_level_slowly(tab)
  pixel = middle_of(tab, "Show me how")
  for expected in ["Move 1 of 4", ""] {
    for _ in 0..2 {
      click_at(tab, pixel)
      wait(150ms)
      expect counter(tab) == expected
    }

    wait(1s)
  }
}

fn expect_buttons_on_screen(tab: BrowserTab, width: Int, height: Int) {
  screen = BoundingBox { x: 0, y: 0, width: F64(width), height: F64(height) }
  expect tab.bounding_boxes(css("button")).all(box => is_inside(box, screen))
  tray = tab.bounding_box(css(".tray"))
  parts = tab.bounding_boxes(css(".tray button, .lines"))
  expect parts.all(box => is_inside(box, tray)) and are_apart(parts)
  expect buttons(tab).all(label => not tab.overflows_horizontally(label))
}

test "on a phone, every button is on the screen throughout, and Stop is where Show me how was" {
  set_time_limit(120s)
  tab = open_muted()
  (width, height) = each((390, 800), (320, 640), (667, 375))
  tab.resize(width, height)
  solve_first_level_slowly(tab)
  expect_buttons_on_screen(tab, width, height)
  offer = tab.bounding_box("Show me how")
  tab.tap("Show me how")
  wait(500ms)
  for move in 1..=4 {
    expect counter(tab) == "Move {move} of 4" and tab.bounding_box("Stop") == offer
    expect_buttons_on_screen(tab, width, height)
    wait(2s)
  }

  expect stars(tab) == 2
  expect_buttons_on_screen(tab, width, height)
  tab.tap("Show me how")
  wait(1s)
  tab.tap("Stop")
  expect stars(tab) == 2
}

// Stops half a second into the showing's second move.
fn watch_first_level(tab: BrowserTab) {
  solve_first_level_slowly(tab)
  watch(tab)
  wait(2500ms)
  expect counter(tab) == "Move 2 of 4"
}

test "drags, taps and keys change nothing in what's shown, or in the finish behind it" {
  set_time_limit(120s)
  tab = open_muted()
  watch_first_level(tab)
  before = picture(tab)
  pull_tag(tab, 5, 2)
  expect picture(tab) == before
  tab.pointer_up()
  for at, target in [css("#brace-0"), css(".cell:nth-child(2)")] {
    (x, y) = middle_of(tab, target)
    tab.point_at(css("main"), x, y)
    if at == 0 { tab.pointer_down() }
  }

  expect picture(tab) == before
  tab.pointer_up()
  click_at(tab, middle_of(tab, css("#brace-1")))
  for key in ["down", "left", "up", "right", "z", "control+z", "h"] { tab.press(key) }

  // A screen reader can still reach the wall.
  for target in [tag(5), css("#brace-0")] { tab.press_in(target, "enter") }
  expect picture(tab) == before and lit_strips(tab) == [2]
  wait(6s)
  expect moves(tab) == "5" and stars(tab) == 2 and panel_cells(tab) == first_braces

  // Undo works on the finish again.
  tab.press("z")
  expect moves(tab) == "4" and braced_cells(tab) == first_braces
}

test "R or a reload ends it, and leaves the level at its start with its best" {
  tab = open_muted()
  watch_first_level(tab)
  if each(false, true) { tab.reload() } else { tab.press("r") }
  wait(500ms)
  expect moves(tab) == "0" and drawn_angles(tab) == first_angles and counter(tab) == ""
  expect tab.count(css(".beacon")) == 0 and lit_strips(tab) == []
  expect_nothing_moves(tab)
  tab.press("l")
  expect tab.texts(css("#level-1 small")) == ["Best 5, par 4"]
}

test "a sheet ends it, and the finish is there when the sheet closes" {
  tab = open_muted()
  watch_first_level(tab)
  tab.press(each("l", "?"))
  expect tab.count(css("dialog")) == 1 and tab.count(css(".step")) == 0
  tab.press("escape")
  expect tab.count(css("dialog")) == 0 and stars(tab) == 2 and drawn_angles(tab) == first_goal
  expect tab.is_focused("Show me how")
  expect_nothing_moves(tab)
}

test "a day's address ends it, and that day keeps its own game" {
  tab = open_muted(address: "/#day=2027-02-27")
  make_a_move(tab)
  tab.press("escape")
  wait(1s)
  kept = picture(tab)
  open_level(tab, 1)
  watch_first_level(tab)
  edit_address(tab, "day=2027-02-27")
  expect moves(tab) == "1" and picture(tab) == kept
  expect_nothing_moves(tab)
}

test "a link with no wall ends it, and says why" {
  tab = open_muted()
  watch_first_level(tab)
  edit_address(tab, "day=soon")
  expect message(tab).starts_with("There's no wall") and stars(tab) == 2
  expect_nothing_moves(tab)
}

test "a showing that's stopped and started again keeps its own time" {
  tab = open_muted()
  watch_first_level(tab)
  for key in ["escape", "enter"] { tab.press(key) }
  for move in 1..=4 {
    wait(1900ms)
    expect counter(tab) == "Move {move} of 4"
    wait(100ms)
  }
}

test "one Escape stops it, even from a button that has a tooltip" {
  tab = open_muted()
  watch_first_level(tab)
  tab.press("shift+tab")
  wait(500ms)
  tab.press("escape")
  expect stars(tab) == 2
  tab.press("shift+tab")
  wait(500ms)
  expect tab.count(role(:tooltip)) == 1
}

test "watching a level saves nothing" {
  tab = open_muted()
  solve_first_level_slowly(tab)
  before = all_saved(tab)
  watch(tab)
  wait(9s)
  expect all_saved(tab) == before and tab.count(css("#watching-rule")) == 0
}

test "a day's showing has par moves, and leaves its stars, its best, the streak and the address" {
  tab = open_muted(address: "/#day=2027-02-28")
  tab.set_frame_rate(4)
  finish_28_february_slowly(tab)
  expect moves(tab) == "9" and buttons(tab) == ["Play again", "Show me how", "Share"]
  wait(1s)
  (outline, before) = (drawn_angles(tab), all_saved(tab))
  watch(tab)
  for move in 1..=8 {
    wait(1900ms)
    expect counter(tab) == "Move {move} of 8" and (drawn_angles(tab) == outline) == (move == 8)
    wait(100ms)
  }

  wait(1s)
  expect stars(tab) == 2 and best_shown(tab) == "Best 9, no hints"
  expect today_tile(tab) == "Monday 1 March 2027, Par 5, Streak 0, 0 stars"
  expect tab.address() == "/#day=2027-02-28"
  expect all_saved(tab, but: "/hint/") == before
}

test "watching a day is a hint for later finishes, as the tray warns, but not for the one before" {
  tab = open_muted(address: "/#day=2027-03-01")
  finish_day_slowly(tab, "2027-03-01")
  expect tab.is_visible("Watching counts as a hint for later finishes.")
  watch(tab)
  tab.press("escape")
  expect message(tab) == "Round the door in 7 moves, no hints. It can be done in 5."
  expect tab.count(css("#watching-rule")) == 0
  tab.press_in("Share", "enter")
  expect tab.copied()?.contains("7 moves, par 5, no hints") == true
  expect today_tile(tab) == "Monday 1 March 2027, Par 5, Streak 1, 2 stars, Best 7, no hints"

  // Share's confirmation doesn't hide the moves.
  watch(tab)
  expect message(tab).starts_with("Move 1 of 5")
  if each(false, true) { tab.reload() } else { tab.press("r") }
  finish_day(tab, "2027-03-01")
  expect message(tab).starts_with("Round the door in 5 moves, with hints.")
  expect best_shown(tab) == "Best 5, and 7 with no hints"
}

test "a showing and another tab's play of the same day leave each other alone" {
  (one, other) = (open_muted(address: "/#day=2027-03-01"), open_muted(address: "/#day=2027-03-01"))
  finish_day_slowly(one, "2027-03-01")
  watch(one)
  wait(2500ms)
  finish_day(other, "2027-03-01")
  other.press("r")
  make_a_move(other)
  expect counter(one) == "Move 2 of 5" and counter(other) == ""
  wait(8s)
  expect moves(one) == "7" and best_shown(one) == "Best 5, and 7 with no hints"
  other.reload()
  expect moves(other) == "1"
}

test "on a phone, a day's finish has room for the warning, even if it couldn't be saved" {
  tab = open_muted(address: "/#day=2027-03-01")
  tab.set_storage_full(true)
  finish_day_slowly(tab, "2027-03-01")
  expect message(tab).ends_with("saved.") and tab.is_visible(css("#watching-rule"))
  for (width, height) in [(390, 800), (320, 640), (667, 375)] {
    tab.resize(width, height)
    expect_buttons_on_screen(tab, width, height)
  }
}

test "the last and largest level is shown to its outline, and its buttons fit a phone" {
  set_time_limit(120s)
  tab = open_muted()
  tab.set_frame_rate(4)
  tab.resize(390, 800)
  open_level(tab, 12)
  make_a_move(tab)
  tab.press_in(css("#brace-0"), "enter")
  tab.press_in(css(".place:last-child"), "enter")
  while tab.count(css(".solved")) == 0 { follow_hint_by_buttons(tab) }
  expect buttons(tab) == ["Play again", "Show me how", "See your year"]
  expect_buttons_on_screen(tab, 390, 800)
  watch(tab)
  wait(17900ms)
  expect counter(tab) == "Move 9 of 9" and tab.count(css(".tag.done")) == 10
  expect drawn_angles(tab) == [-90, -90, -45, -30, -30, 30, 30, 45, 90, 90]
}
