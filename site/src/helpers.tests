// Steps and questions that the tests share.
import clock { FakeClock }
import test_tabs { BoundingBox, BrowserTab, css, open_blank_tab, wait }
import time
import ./daily { game_on }
import ./day { Day, first_number }
import ./game { Game, Move }
import ./levels { Errand, Level }
import ./solver

// In the first level, braces link strips 0, 1 and 4, and strips 3, 6 and 7.
pub const first_angles: List<Int> = [-30, -30, -30, -90, 90, 30, 30, 30]
pub const first_braces: List<Text> = ["BE", "DG", "AE", "DH"]

// Sound needs a real browser, which is slower than the simulated one.
pub fn open_muted(browser: Str = "tab", address: Str = "/", zone: Str = "UTC") -> BrowserTab {
  tab = open_blank_tab(browser: browser)
  tab.set_time_zone(zone)
  tab.visit(address)
  if tab.count(css("[aria-label='Turn sound off']")) == 1 { tab.click("Turn sound off") }
  tab
}

pub fn title(tab: BrowserTab) -> Text { tab.texts(css("main > header h2")).join("") }

pub fn par(tab: BrowserTab) -> Text { tab.texts(css("#par")).join("") }

// Types an address into a page that's open, which doesn't load it again.
pub fn edit_address(tab: BrowserTab, fragment: Str) { tab.visit("/#{fragment}") }

// Swings the first strip that has room, by one notch.
pub fn make_a_move(tab: BrowserTab) {
  for strip in 0..tab.count(css(".tag")) {
    make_by_keys(tab, :swing(strip, -1))
    if moves(tab) == "1" { return }
  }

  panic("No strip can swing left.")
}

// Without the pauses, the page would ask where each next click is, and that needs a real browser.
pub fn open_level(tab: BrowserTab, number: Int) {
  tab.click(css("button[aria-label='Levels']"))
  wait(600ms)
  tab.click(css("#level-{number}"))
  wait(600ms)
}

pub fn tag(strip: Int) -> Text { css("#strip-{strip}") }

pub fn middle_of(tab: BrowserTab, target: Str) -> (F64, F64) {
  box = tab.bounding_box(target)
  (box.x + box.width / 2, box.y + box.height / 2)
}

// Clicks whatever is on top at a pixel.
pub fn click_at(tab: BrowserTab, pixel: (F64, F64)) {
  tab.point_at(css("main"), pixel.0, pixel.1)
  tab.pointer_down()
  tab.pointer_up()
}

// Presses on a brace and drags it to a pixel, without letting go.
pub fn carry(tab: BrowserTab, brace: Str, to: (F64, F64)) {
  tab.hover(brace)
  tab.pointer_down()
  tab.point_at(css("main"), to.0, to.1)
}

// Presses a strip's tag and pulls it sideways, without letting go.
pub fn pull_tag(tab: BrowserTab, strip: Int, notches: Int) {
  (x, y) = middle_of(tab, tag(strip))
  tab.point_at(css("main"), x, y)
  tab.pointer_down()
  tab.point_at(css("main"), x + 26 * F64(notches), y)
}

pub fn swing_by_buttons(tab: BrowserTab, strip: Int, notches: Int) {
  tab.focus(tag(strip))
  click_swing_buttons(tab, notches)
}

fn click_swing_buttons(tab: BrowserTab, notches: Int) {
  for _ in 0..notches.abs() {
    tab.click(if notches < 0 { "Swing left" } else { "Swing right" })
  }
}

pub fn number_at(tab: BrowserTab, target: Str, name: Str) -> F64 {
  tab.attribute(target, name)?.to_float() else panic("{target} has no number for {name}.")
}

// Reads the numbers out of an attribute such as `points` or `transform`.
fn numbers_at(tab: BrowserTab, target: Str, name: Str) -> List<F64> {
  text = tab.attribute(target, name) else panic("{target} has no {name}.")
  spaced = text.replace("(", " ").replace(")", " ").replace(",", " ")
  spaced.words().list().filter_map(word => word.to_float())
}

pub data Spot { x: F64, y: F64 }

pub fn Spot.distance_to(self, other: Spot) -> F64 { (@x - other.x).hypot(@y - other.y) }

// A polygon's points are rounded to hundredths.
pub fn Spot.is_at(self, other: Spot) -> Bool { @distance_to(other) < 0.02 }

// Where a tag or a stud has been moved to.
pub fn spot_of(tab: BrowserTab, target: Str) -> Spot {
  [x, y] = numbers_at(tab, target, "transform") else panic("{target} isn't translated.")
  Spot { x, y }
}

pub fn polygon_corners(tab: BrowserTab, target: Str) -> List<Spot> {
  numbers = numbers_at(tab, target, "points")
  List.filled_by(numbers.size / 2, at => Spot { x: numbers[2 * at], y: numbers[2 * at + 1] })
}

// The corners of a rectangle, once the transform of `skewed` has been applied to it.
pub fn skewed_corners(tab: BrowserTab, skewed: Str, rectangle: Str) -> List<Spot> {
  [a, b, c, d, e, f] = numbers_at(tab, skewed, "transform") else panic("{skewed} has no matrix.")
  (width, height) = (number_at(tab, rectangle, "width"), number_at(tab, rectangle, "height"))
  [(0.0, 0.0), (width, 0.0), (width, height), (0.0, height)].map(((x, y)) => {
    Spot { x: a * x + c * y + e, y: b * x + d * y + f }
  })
}

pub data DrawnSlat { strip: Int, from: Spot, to: Spot }

pub fn drawn_slats(tab: BrowserTab) -> List<DrawnSlat> {
  var slats = List<DrawnSlat>()
  for strip in 0..tab.count(css(".slats")) {
    wood = ".slats[data-strip='{strip}'] .wood"
    for slat in 1..=tab.count(css(wood)) {
      line = css("{wood}:nth-child({3 * slat})")
      from = Spot { x: number_at(tab, line, "x1"), y: number_at(tab, line, "y1") }
      to = Spot { x: number_at(tab, line, "x2"), y: number_at(tab, line, "y2") }
      slats.push(DrawnSlat { strip, from, to })
    }
  }

  slats
}

// Names a shape by the slats that are drawn along its sides, and by nothing that the page says of
// it. That gives "BE" for the diamond where B crosses E, and "half CF" for a dent between C and F.
pub fn shape_name(slats: [DrawnSlat], corners: [Spot]) -> Text {
  sides = slats
    .filter(slat => corners.any(c => c.is_at(slat.from)) and corners.any(c => c.is_at(slat.to)))
    .map(slat => "{Char(u8('A' + slat.strip))}")

  match (corners.size, sides) {
    (4, [a, b, c, d]) if a == b and c == d => "{a}{c}"
    (3, [a, b]) => "half {a}{b}"
    else => "{corners.size} corners, with sides {sides.join("")}"
  }
}

// Measures each strip's slats as they're drawn, in degrees. On the way, it checks that every slat
// has its full length and is parallel to the others in its strip.
pub fn drawn_angles(tab: BrowserTab) -> List<Int> {
  slats = drawn_slats(tab)
  var angles = List<Int>()
  for strip in 0..tab.count(css(".slats")) {
    var degrees = Set<Int>()
    for slat in slats.filter(slat => slat.strip == strip) {
      (across, down) = (slat.to.x - slat.from.x, slat.to.y - slat.from.y)
      expect across.hypot(down).is_near(100, 1e-6)
      degrees.add(down.atan2(across).to_degrees().round().to_int_clamped())
    }

    expect degrees.size == 1
    for angle in degrees { angles.push(angle) }
  }

  angles
}

// The strips whose slats are lit. On the way, it checks that their tags are, and no others.
pub fn lit_strips(tab: BrowserTab) -> List<Int> {
  strips = List.filled_by(tab.count(css(".slats")), strip => strip)
  lit = strips.filter(strip => tab.count(css(".slats.lit[data-strip='{strip}']")) == 1)
  expect strips.filter(strip => tab.count(css("#strip-{strip}.lit")) == 1) == lit
  lit
}

// The diamond or the dent that the stripes are drawn over.
pub fn striped_shape(tab: BrowserTab) -> Text? {
  if tab.count(css(".jam")) == 0 { return none }
  shape_name(drawn_slats(tab), polygon_corners(tab, css(".jam")))
}

// Checks that each tag with a number is at least 28 pixels across, and returns all of their discs.
pub fn large_enough_tags(tab: BrowserTab) -> List<BoundingBox> {
  expect tab.bounding_boxes(css(".tag:not(.done) .disc")).all(disc => disc.width >= 28)
  tab.bounding_boxes(css(".tag .disc"))
}

pub fn are_apart(boxes: [BoundingBox]) -> Bool {
  boxes.all(box => boxes.count(other => other.overlaps(box)) == 1)
}

pub fn is_inside(box: BoundingBox, frame: BoundingBox) -> Bool {
  frame.x <= box.x
    and frame.y <= box.y
    and box.x + box.width <= frame.x + frame.width
    and box.y + box.height <= frame.y + frame.height
}

pub fn message(tab: BrowserTab) -> Text { tab.texts(css(".message")).join("") }

fn panel_corners(tab: BrowserTab) -> List<List<Spot>> {
  List.filled_by(tab.count(css(".brace")), brace => {
    panel = ".brace:nth-of-type({brace + 1})"
    skewed_corners(tab, css(panel), css("{panel} .panel"))
  })
}

// The diamonds that the red panels fill. A finished wall has only these, and no studs.
pub fn panel_cells(tab: BrowserTab) -> List<Text> {
  slats = drawn_slats(tab)
  panel_corners(tab).map(corners => shape_name(slats, corners))
}

// The same, and on the way it checks that each stud is in the middle of its own panel.
pub fn studded_cells(tab: BrowserTab) -> List<Text> {
  for brace, corners in panel_corners(tab) {
    middle = Spot { x: (corners[0].x + corners[2].x) / 2, y: (corners[0].y + corners[2].y) / 2 }
    expect spot_of(tab, css("#brace-{brace}")).is_at(middle)
  }

  panel_cells(tab)
}

// The braces, by their labels. On the way, it checks that their panels are drawn there.
pub fn braced_cells(tab: BrowserTab) -> List<Text> {
  names = List.filled_by(tab.count(css(".stud")), brace => {
    label = tab.attribute(css("#brace-{brace}"), "aria-label") else panic("A brace has no label.")
    label.replace("Brace at ", "").replace(" and ", "")
  })

  expect studded_cells(tab) == names
  names
}

// Works out from the braces' names which strips are linked, by spreading out from one of them.
pub fn linked_by(braces: [Text], strip: Int) -> List<Int> {
  pairs = braces.map(name => (Int(name[0] - 'A'), Int(name[1] - 'A')))
  var linked = Set.of([strip])
  for _ in pairs {
    for (one, other) in pairs {
      if linked.has(one) or linked.has(other) {
        linked.add(one)
        linked.add(other)
      }
    }
  }

  List.filled_by(12, other => other).filter(other => linked.has(other))
}

pub fn moves(tab: BrowserTab) -> Text { tab.texts(css("#moves")).join("") }

// The marks on the Levels sheet, such as "1: 3 moves so far".
pub fn kept_marks(tab: BrowserTab) -> List<Text> {
  tab.press("l")
  expect tab.count(css(".tile")) == 12
  marks = List.filled_by(12, at => at + 1).flat_map(level => {
    tab.texts(css("#level-{level} .kept")).map(mark => "{level}: {mark}")
  })

  tab.press("escape")
  marks
}

pub fn solve_first_level(tab: BrowserTab) {
  for (strip, notches) in [(0, -2), (2, -2), (3, 2), (5, 2)] {
    swing_by_buttons(tab, strip, notches)
  }
}

// It takes 5 moves, where par is 4.
pub fn solve_first_level_slowly(tab: BrowserTab) {
  for (strip, turn) in [(0, -1), (2, -2), (0, -1), (3, 2), (5, 2)] {
    make_by_keys(tab, :swing(strip, turn))
  }
}

pub fn follow_hint_by_buttons(tab: BrowserTab) {
  tab.click("Hint")
  do_as_hinted(tab, notches => click_swing_buttons(tab, notches))
}

// A swing goes only one notch of the way, which leaves the rest as an adjustment.
pub fn follow_hint_a_notch_by_keys(tab: BrowserTab) {
  tab.press("h")
  do_as_hinted(tab, notches => press_arrows(tab, notches.clamp(-1, 1)))
}

// Goes by the hint's words. Its strip or its brace is already in hand.
fn do_as_hinted(tab: BrowserTab, swing: fn(Int)) {
  hint = message(tab)
  if hint.cut_text("That's at ").1 is some(place) {
    put_brace_at(tab, place.replace(".", ""))
  } else {
    notches = hint.words().list().filter_map(word => word.to_int())[0]
    swing(if hint.ends_with("left.") { -notches } else { notches })
  }
}

// Finds a day that a test names, such as "2027-03-01".
pub fn day_named(name: Str) -> Day {
  date = time.Date.parse(name) else panic("{name} isn't a date.")
  Day.on(date) else panic("{name} has no wall.")
}

// The days before the walls come round again.
pub fn first_round() -> List<Day> { List.filled_by(378, at => Day { number: first_number + at }) }

// The start of every wall that there is.
pub fn all_games() -> List<Game> {
  Level.all.map(level => level.new_game()) + first_round().map(game_on)
}

pub fn games_for(errand: Errand) -> List<Game> {
  Level.all.filter(level => level.errand == errand).map(level => level.new_game())
    + first_round().filter(day => day.errand() == errand).map(game_on)
}

pub fn clock_at(moment: Str) -> FakeClock {
  FakeClock { ms: time.parse(moment)?.ms() else panic("{moment} isn't a moment.") }
}

// Makes a move by keyboard. It's the same however the wall is drawn, so it needs no real browser.
pub fn make_by_keys(tab: BrowserTab, move: Move) {
  match move {
    :swing(strip, turn) => {
      tab.press_in(tag(strip), "enter")
      press_arrows(tab, turn)
    }
    :shift(brace, to) => {
      place = [to.rising, to.falling].map(strip => "{Char(u8('A' + strip))}").join(" and ")
      move_brace_by_keys(tab, css("#brace-{brace}"), place)
    }
  }
}

fn press_arrows(tab: BrowserTab, notches: Int) {
  for _ in 0..notches.abs() {
    tab.press(if notches < 0 { "left" } else { "right" })
  }
}

// `place` is such as "C and F".
pub fn move_brace_by_keys(tab: BrowserTab, brace: Str, place: Str) {
  tab.press_in(brace, "enter")
  put_brace_at(tab, place)
}

fn put_brace_at(tab: BrowserTab, place: Str) { tab.press_in("Move the brace to {place}", "enter") }

// Finishes the day that's open in par, from its start, without asking the page for a hint.
pub fn finish_day(tab: BrowserTab, name: Str) {
  game = game_on(day_named(name))
  for move in solver.plan(game.wall, game.goal) else panic("There's no plan.") {
    make_by_keys(tab, move)
  }

  expect tab.is_visible("Play again")
}

// Finishes it in two moves over par, by taking a brace away, and bringing it back a move later.
pub fn finish_day_slowly(tab: BrowserTab, name: Str) {
  start = game_on(day_named(name))
  plan = solver.plan(start.wall, start.goal) else panic("There's no plan.")
  for brace, home in start.wall.braces {
    for away in start.wall.free_cells() {
      var game = copy start
      way = [Move.shift(brace, away), plan[0], :shift(brace, home)][..] + plan[1..]
      for move in way {
        game.play(move) catch _ { break }
      }

      if not game.is_solved() or game.move_count() != plan.size + 2 { continue }
      for move in way { make_by_keys(tab, move) }
      return
    }
  }

  panic("No detour leaves the plan as it was.")
}

// It takes 9 moves, where par is 8.
pub fn finish_28_february_slowly(tab: BrowserTab) {
  for (strip, turn) in [(0, -1), (1, -1), (2, -1), (1, -4)] {
    make_by_keys(tab, :swing(strip, turn))
  }

  move_brace_by_keys(tab, "Brace at A and D", "B and D")
  make_by_keys(tab, :swing(0, -1))
  move_brace_by_keys(tab, "Brace at C and F", "B and E")
  for strip in [1, 5] { make_by_keys(tab, :swing(strip, 3)) }
}

pub fn best_shown(tab: BrowserTab) -> Text { tab.texts(css("#best")).join("") }

// What the Today tile says, in the form "Monday 1 March 2027, Par 5, Streak 1, 3 stars".
pub fn today_tile(tab: BrowserTab) -> Text {
  tab.press("l")
  facts = tab.texts(css("#today-date, #today-par, #streak"))
    + ["{tab.count(css("#today .earned"))} stars"]
    + tab.texts(css("#today small, #today .kept"))

  tab.press("escape")
  facts.join(", ")
}

pub fn open_today(tab: BrowserTab) {
  tab.press("l")
  tab.press_in(css("#today"), "enter")
}

// Each key that the browser has, with its text, apart from any whose name contains `but`.
pub fn all_saved(tab: BrowserTab, but: Str? = none) -> List<(Text, Text?)> {
  keys = tab.stored_keys(:local).filter(key => not (but is some(part) and key.contains(part)))
  keys.map(key => (key, tab.stored(:local, key)))
}
