import random
import test_tabs { BoundingBox, BrowserTab, css, wait }
import ./game { Game }
import ./geometry { Point, Pose, pose_of }
import ./helpers/dates { clock_at }
import ./helpers/drawing {
  Spot, braced_cells, drawn_angles, drawn_slats, first_braces, lit_strips, number_at, shape_name,
  skewed_corners, studded_cells,
}
import ./helpers/gestures { carry, click_at, make_by_keys, move_brace_by_keys, swing_by_buttons }
import ./helpers/layout { middle_of }
import ./helpers/readings { message, moves }
import ./helpers/visits { open_level, open_muted }
import ./kept { text_of }
import ./lattice { Cell }
import ./levels { Level }
import ./shelf

with test_tabs

test "a brace that's clicked into another diamond links other strips" {
  tab = open_muted()
  expect braced_cells(tab) == first_braces
  tab.click("Brace at B and E")
  expect tab.count(css(".place")) == 3
  tab.hover("Move the brace to C and G")
  expect lit_strips(tab) == [2, 3, 6, 7]
  tab.click("Move the brace to C and G")
  expect braced_cells(tab) == ["CG", "DG", "AE", "DH"] and tab.count(css(".place")) == 0
  swing_by_buttons(tab, 2, -1)
  wait(1s)
  expect drawn_angles(tab) == [-30, -30, -45, -105, 90, 30, 15, 15]
}

test "a brace can be dragged to a free diamond, but not set down or doubled up" {
  tab = open_muted()
  carry(tab, "Brace at B and E", (60, 600))
  tab.pointer_up()
  expect braced_cells(tab) == first_braces
    and message(tab).starts_with("A brace can't be set down.")
  carry(tab, "Brace at B and E", middle_of(tab, "Brace at D and H"))
  tab.pointer_up()
  expect braced_cells(tab) == first_braces and message(tab) == "That diamond already has a brace."
  carry(tab, "Brace at B and E", middle_of(tab, css(".cell:nth-child(2)")))
  tab.pointer_up()
  expect braced_cells(tab) == ["CF", "DG", "AE", "DH"] and tab.count(css(".place")) == 0
}

test "a brace that's picked up and then forgotten goes on holding its strips" {
  tab = open_muted()
  tab.press_in("Brace at B and E", "enter")
  tab.focus("Move the brace to C and F")
  swing_by_buttons(tab, 1, -1)
  wait(1s)
  expect braced_cells(tab) == first_braces and tab.count(css(".place")) == 0
  expect drawn_angles(tab) == [-45, -45, -30, -90, 75, 30, 30, 30]
}

test "the keyboard moves a brace, and the focus goes with it" {
  tab = open_muted()
  move_brace_by_keys(tab, "Brace at A and E", "B and F")
  expect braced_cells(tab) == ["BE", "DG", "BF", "DH"] and tab.is_focused("Brace at B and F")
}

test "a brace that's put in a diamond that's still moving holds it at once" {
  tab = open_muted()
  swing_by_buttons(tab, 2, -2)
  move_brace_by_keys(tab, "Brace at B and E", "C and F")
  expect drawn_angles(tab) == [-30, -30, -60, -90, 90, 30, 30, 30]
}

test "a click away from the wall doesn't set a brace down" {
  tab = open_muted()
  tab.click("Brace at B and E")
  tab.point_at(css("main"), 60, 600)
  tab.pointer_down()
  tab.pointer_up()
  expect message(tab).starts_with("A brace can't be set down.")
  expect braced_cells(tab) == first_braces and tab.count(css(".place")) == 0 and moves(tab) == "0"
}

test "a brace that's dragged back to where it was costs nothing, and isn't scolded" {
  tab = open_muted()
  home = middle_of(tab, "Brace at B and E")
  carry(tab, "Brace at B and E", middle_of(tab, css(".cell:nth-child(2)")))
  tab.point_at(css("main"), home.0, home.1)
  tab.pointer_up()
  expect braced_cells(tab) == first_braces and moves(tab) == "0"
  expect message(tab).starts_with("Drag a tag")
}

test "a panel goes with its brace in a drag, an undo and a swing that's still moving" {
  tab = open_muted()
  carry(tab, "Brace at B and E", middle_of(tab, css(".cell:nth-child(2)")))
  expect studded_cells(tab) == ["CF", "DG", "AE", "DH"] and moves(tab) == "0"
  tab.pointer_up()
  swing_by_buttons(tab, 2, -2)
  wait(60ms)
  angles = drawn_angles(tab)
  expect -60 < angles[2] < -30 and angles[5] - angles[2] == 60
  expect studded_cells(tab) == ["CF", "DG", "AE", "DH"]
  tab.click("Undo")
  tab.click("Undo")
  expect studded_cells(tab) == first_braces
}

test "each place for a brace is drawn over the free diamond that it names" {
  tab = open_muted()
  tab.click("Brace at B and E")
  slats = drawn_slats(tab)
  for at, (rising, falling) in [("C", "F"), ("B", "F"), ("C", "G")] {
    opening = css(".opening:nth-of-type({at + 1})")
    corners = skewed_corners(tab, opening, opening)
    expect shape_name(slats, corners) == "{rising}{falling}"
    ring = css(".place[aria-label='Move the brace to {rising} and {falling}'] circle")
    center = Spot { x: number_at(tab, ring, "cx"), y: number_at(tab, ring, "cy") }
    middle = Spot { x: (corners[0].x + corners[2].x) / 2, y: (corners[0].y + corners[2].y) / 2 }
    expect center.is_at(middle)
  }
}

test "a shaky click still picks a brace up, and another leaves it where it was" {
  tab = open_muted()
  (x, y) = middle_of(tab, "Brace at B and E")
  carry(tab, "Brace at B and E", (x + 3, y))
  tab.pointer_up()
  expect tab.count(css(".place")) == 3
  tab.click("Brace at B and E")
  expect tab.count(css(".place")) == 0 and braced_cells(tab) == first_braces and moves(tab) == "0"
}

data Disc { center: Spot, radius: F64 }

fn disc_in(box: BoundingBox) -> Disc {
  Disc {
    center: Spot { x: box.x + box.width / 2, y: box.y + box.height / 2 },
    radius: box.width / 2,
  }
}

// The pixel that's just inside a disc, on the side that faces `other`.
fn Disc.rim_facing(self, other: Spot) -> (F64, F64) {
  part = 0.85 * @radius / @center.distance_to(other)
  (@center.x + (other.x - @center.x) * part, @center.y + (other.y - @center.y) * part)
}

fn pick_up_first_brace(tab: BrowserTab) { tab.press_in(css("#brace-0"), "enter") }

fn dashed_rings(tab: BrowserTab) -> List<Disc> {
  tab.bounding_boxes(css(".place circle")).map(disc_in)
}

// The middle of a handle, and its side by the nearest free diamond, unless a ring is drawn there.
fn pixels_on(tab: BrowserTab, handle: Str, rings: [Disc]) -> List<(F64, F64)> {
  disc = disc_in(tab.bounding_box(handle))
  nearest = rings.min_by(ring => ring.center.distance_to(disc.center).to_int_clamped())
    else panic("No diamond is free.")
  [(disc.center.x, disc.center.y), disc.rim_facing(nearest.center)].filter(((x, y)) => {
    rings.all(ring => ring.center.distance_to(Spot { x, y }) > ring.radius + 1)
  })
}

test "on every level, a press on a tag takes its strip and leaves the brace that was in hand" {
  set_time_limit(120s)
  tab = open_muted()
  open_level(tab, each(1..=12))
  pick_up_first_brace(tab)
  rings = dashed_rings(tab)
  for strip in 0..tab.count(css(".tag")) {
    pixels = pixels_on(tab, css("#strip-{strip} .disc"), rings)
    expect not pixels.is_empty()
    for pixel in pixels {
      expect tab.count(css(".place")) == rings.size
      click_at(tab, pixel)
      expect moves(tab) == "0" and tab.count(css(".place")) == 0
      expect tab.count(css("#strip-{strip}.lit:focus")) == 1
      pick_up_first_brace(tab)
    }
  }
}

test "a free diamond's ring takes the brace, even where it overlaps a tag" {
  set_time_limit(120s)
  tab = open_muted()
  tab.resize(390, 800)
  swing_by_buttons(tab, 2, 3)
  wait(1s)
  pick_up_first_brace(tab)
  tags = tab.bounding_boxes(css(".tag .ring")).map(disc_in)
  var overlaps = 0
  for ring in dashed_rings(tab) {
    for other in tags {
      (x, y) = ring.rim_facing(other.center)
      if other.center.distance_to(Spot { x, y }) > other.radius { continue }
      overlaps += 1
      click_at(tab, (x, y))
      expect moves(tab) == "2"
      expect disc_in(tab.bounding_box(css("#brace-0"))).center.distance_to(ring.center) < 1
      tab.press("z")
      pick_up_first_brace(tab)
    }
  }

  expect overlaps > 0
}

// Pointing at a diamond shows the brace there, and its stud is wider than the ring.
test "the rest of a free diamond takes the brace too, even under the stud that's shown there" {
  tab = open_muted()
  pick_up_first_brace(tab)
  ring = disc_in(tab.bounding_box(css(".place[aria-label$='B and F'] circle")))
  tab.hover("Move the brace to B and F")
  click_at(tab, (ring.center.x + each(1.15, 2.0) * ring.radius, ring.center.y))
  expect braced_cells(tab) == ["BF", "DG", "AE", "DH"]
}

test "a press on a stud takes that brace, even where it juts into a free diamond" {
  tab = open_muted()
  swing_by_buttons(tab, 2, 3)
  move_brace_by_keys(tab, "Brace at D and G", "C and F")
  wait(1s)
  pick_up_first_brace(tab)
  stud = disc_in(tab.bounding_box("Brace at C and F"))
  click_at(tab, (stud.center.x - 0.68 * stud.radius, stud.center.y + 0.68 * stud.radius))
  expect moves(tab) == "2" and tab.attribute("Brace at C and F", "aria-pressed") == "true"
}

// Where the wall passes through itself, CH's ring is over AF too.
fn open_tangled_level() -> BrowserTab {
  tab = open_muted()
  open_level(tab, 4)
  for (strip, turn) in [(0, -7), (6, 7), (7, 6)] { make_by_keys(tab, :swing(strip, turn)) }
  wait(1s)
  tab
}

test "a brace that's dragged to a ring goes there, though another diamond lies over it" {
  tab = open_tangled_level()
  tab.hover("Brace at C and E")
  tab.pointer_down()
  (x, y) = middle_of(tab, "Move the brace to C and H")
  tab.point_at(css("main"), x, y)
  expect studded_cells(tab) == ["CH", "DF", "BE", "BF"]
  tab.pointer_up()
  expect braced_cells(tab) == ["CH", "DF", "BE", "BF"] and moves(tab) == "4"
}

test "a hint is followed by dragging to its ring, though a braced diamond lies over that"
    with Clock = clock_at("2027-06-05T09:00:00Z") {
  tab = open_muted(address: "/#day=2027-06-05")
  for (strip, turn) in [(1, -6), (3, 6)] { make_by_keys(tab, :swing(strip, turn)) }
  tab.click("Hint")
  wait(1s)
  (from, to) = (middle_of(tab, "Brace at D and G"), middle_of(tab, css(".beacon:nth-child(2)")))
  if each("mouse", "finger") == "mouse" {
    carry(tab, "Brace at D and G", to)
    tab.pointer_up()
  } else {
    tab.finger_down(css("main"), from.0, from.1)
    tab.finger_move(css("main"), to.0, to.1)
    tab.finger_up()
  }

  expect braced_cells(tab) == ["DF", "AE", "DH"] and moves(tab) == "3"
}

test "Enter puts a brace where it's shown, though the pointer chose that and not the focus" {
  tab = open_muted()
  pick_up_first_brace(tab)
  tab.focus("Move the brace to C and F")
  tab.hover("Move the brace to C and G")
  expect studded_cells(tab) == ["CG", "DG", "AE", "DH"]
  tab.press(each("enter", "space"))
  expect braced_cells(tab) == ["CG", "DG", "AE", "DH"]
}

type Crowding = in_another_diamond | by_another_ring

// The free diamonds whose rings are crowded in this way.
fn crowded_cells(game: Game, crowding: Crowding) -> List<Cell> {
  (pose, free) = (pose_of(game.wall), game.wall.free_cells())
  free.filter(cell => {
    center = pose.center(cell)
    game.wall.lattice.cells.filter(other => other != cell).any(other => {
      match crowding {
        :in_another_diamond => pose.covers(other, center)
        :by_another_ring => free.has(other) and pose.center(other).distance_to(center) < 26
      }
    })
  })
}

// Plays at random, with long pulls, until two of the rings are crowded.
fn tangled(level: Level, crowding: Crowding) -> Game {
  var dice = random.new(level.number())
  for _ in 0..200 {
    var game = level.new_game()
    for _ in 0..40 {
      free = game.wall.free_cells()
      game.play(:shift(dice.below(game.wall.braces.size), free[dice.below(free.size)]))
      strip = dice.below(game.wall.angles.size)
      game.play(:swing(strip, game.wall.pulled(strip, dice.below(45) - 22).0))
      if game.is_solved() { break }
      if crowded_cells(game, crowding).size >= 2 { return game }
    }
  }

  panic("This level doesn't tangle.")
}

// Points of a ring, from its middle out to its dashes and a gap between them.
fn points_on_ring(pose: Pose, cell: Cell) -> List<Point> {
  [(0.0, 0.0), (-9.0, 0.0), (0.0, 9.0), (13.4, 2.6), (12.0, 6.6)].map(((x, y)) => {
    pose.center(cell).plus(Point { x, y })
  })
}

test "on a tangled wall, a drag to any spot of a ring ends where it's shown, and where a click does" {
  set_time_limit(180s)
  (level, crowding) = each(
    (Level.home, Crowding.in_another_diamond),
    (Level.wide_arch, Crowding.by_another_ring),
    (Level.low_load, Crowding.by_another_ring),
  )

  game = tangled(level, crowding)
  tab = open_muted()
  tab.set_reduced_motion(true)
  tab.store(:local, shelf.key_for(:level(level)), text_of(game))
  open_level(tab, level.number())
  stud = css("#brace-0")
  home = tab.attribute(stud, "transform")
  cells = crowded_cells(game, crowding)[..2]
  for point in cells.flat_map(cell => points_on_ring(pose_of(game.wall), cell)) {
    pick_up_first_brace(tab)
    tab.point_at(css(".stage"), point.x, point.y)
    tab.pointer_down()
    tab.pointer_up()
    clicked = tab.attribute(stud, "transform")
    expect clicked != home
    tab.press("z")
    tab.hover(stud)
    tab.pointer_down()
    tab.point_at(css(".stage"), point.x, point.y)
    expect tab.attribute(stud, "transform") == clicked
    tab.pointer_up()
    expect tab.attribute(stud, "transform") == clicked
    tab.press("z")
  }
}
