// A wall as it stands, and the two things that can be done to it: a swing, and moving a brace.
//
// A wall has one angle for each strip and no lengths at all, so nothing here can stretch a slat.
import ./lattice { Cell, Lattice, Strip, linked_strips }

// Angles are whole notches, clockwise from level, so that they compare exactly.
pub const notches_in_half_turn = 12

// Slats stop short of a half turn either way, so that no two angles look the same.
pub const end_stop = 11

pub type Refusal = inside_out(Cell) | end_stop | cell_taken | no_such_place

pub type Wall {
  pub readonly lattice: Lattice,
  pub readonly angles: List<Int>,
  pub readonly braces: List<Cell>,
}
  claim @angles.size == @lattice.strip_count
  claim every angle in @angles { -end_stop <= angle <= end_stop }
  // No diamond is ever flat or inside out.
  claim every cell in @lattice.cells { 0 < @angles[cell.falling] - @angles[cell.rising] < 12 }
  claim every cell in @lattice.half_cells { 0 < @angles[cell.falling] - @angles[cell.rising] < 12 }
  // Every brace is in a diamond of its own.
  claim every brace in @braces { @lattice.cells.has(brace) }
  claim every later in 0..@braces.size {
    every earlier in 0..later { @braces[earlier] != @braces[later] }
  }

// Returns none unless the parts make a sound wall.
pub fn Wall.of(lattice: Lattice, angles: [Int], braces: [Cell]) -> Wall? {
  claim if result is some(wall) {
    wall.lattice == lattice and wall.angles == angles and wall.braces == braces
  }

  if angles.size != lattice.strip_count or not is_within_stops(angles) { return none }
  if first_collapsed(lattice, angles) is not none { return none }
  if not braces.all(brace => lattice.cells.has(brace)) { return none }
  if not are_distinct(braces) { return none }
  Wall { lattice, angles, braces }
}

// The angle at a cell's left corner.
pub fn Wall.opening(self, cell: Cell) -> Int { @angles[cell.falling] - @angles[cell.rising] }

pub fn Wall.linked_to(self, strip: Strip) -> List<Strip> { linked_strips(@braces, strip) }

pub fn Wall.free_cells(self) -> List<Cell> { @lattice.cells.filter(cell => not @braces.has(cell)) }

// Says why a swing would be refused, or gives none if it's allowed.
pub fn Wall.obstacle(self, strip: Strip, turn: Int) -> Refusal? {
  claim (result is none) == (strip < @angles.size and has_room(self, strip, turn))
  claim if result is some(refusal) { stops_swing(refusal, self, strip, turn) }

  if strip >= @angles.size { return :no_such_place }
  angles = @angles_after(strip, turn)
  if first_collapsed(@lattice, angles) is some(cell) { return :inside_out(cell) }
  if not is_within_stops(angles) { return :end_stop }
  none
}

// The furthest that a strip can swing in a direction, which is 1 for clockwise or -1 for the other.
pub fn Wall.reach(self, strip: Strip, direction: Int) -> Int {
  require direction == 1 or direction == -1
  require strip < @angles.size
  claim terminates

  // Every swing up to there is allowed, and none that goes further.
  claim result * direction >= 0
  claim every turn: Int {
    if turn * direction >= 0 { has_room(self, strip, turn) == (turn.abs() <= result.abs()) }
  }

  var turn = 0
  while @obstacle(strip, turn + direction) is none {
    decreases end_stop - (@angles[strip] + turn) * direction

    turn += direction
  }

  turn
}

// How far a strip goes when it's pulled by `wanted` notches, and what stops it going further.
pub fn Wall.pulled(self, strip: Strip, wanted: Int) -> (Int, Refusal?) {
  require strip < @angles.size
  spec turn = result.0
  spec next_notch = if wanted < 0 { turn - 1 } else { turn + 1 }
  claim has_room(self, strip, turn) and min(wanted, 0) <= turn <= max(wanted, 0)
  claim if has_room(self, strip, wanted) {
    result == (wanted, none)
  } else {
    result.1 is some(refusal) and stops_swing(refusal, self, strip, next_notch)
  }

  allowed = wanted.clamp(@reach(strip, -1), @reach(strip, 1))
  (allowed, @obstacle(strip, allowed + (wanted - allowed).clamp(-1, 1)))
}

pub fn Wall.swing(edit self, strip: Strip, turn: Int) {
  spec before = old self

  // A swing is refused when it has to be, and only then.
  claim succeeds == (strip < before.angles.size and has_room(before, strip, turn))
  claim if fails { identical(self, before) }
  claim if fails refusal { stops_swing(refusal, before, strip, turn) }

  // The linked strips all turn by the same amount, and the others stay.
  claim if succeeds {
    every other in 0..@angles.size { @angles[other] == swung(before, strip, turn, other) }
  }

  // A braced cell keeps its exact angle.
  claim every brace in @braces { @opening(brace) == before.opening(brace) }
  claim @braces == before.braces and @lattice == before.lattice

  // No swing is a trap, since there's always room to swing back.
  claim if succeeds { has_room(self, strip, -turn) }

  if @obstacle(strip, turn) is some(refusal) { fail refusal }
  @angles = @angles_after(strip, turn)
}

// A brace goes straight from one cell to another, so there's no way to set it down.
pub fn Wall.move_brace(edit self, brace: Size, to: Cell) {
  spec before = old self
  claim succeeds
    == (brace < before.braces.size and @lattice.cells.has(to) and not before.braces.has(to))
  claim if fails { identical(self, before) } else { @braces[brace] == to }
  claim if fails refusal { stops_brace(refusal, before, brace, to) }
  claim @braces.size == before.braces.size
  claim every other in 0..@braces.size { other == brace or @braces[other] == before.braces[other] }
  claim @angles == before.angles and @lattice == before.lattice

  if brace >= @braces.size or not @lattice.cells.has(to) { fail Refusal.no_such_place }
  if @braces.has(to) { fail Refusal.cell_taken }
  @braces[brace] = to
}

// The wall can't cheat by passing through a flat diamond on its way to a sound one. This is the
// opening when a swing has gone `part` of the `whole` way.
pub proof fn stays_open_on_the_way(from: Wall, to: Wall, cell: Cell, part: Size, whole: Size) {
  require from.lattice == to.lattice and 0 < whole and part <= whole
  require from.lattice.cells.has(cell) or from.lattice.half_cells.has(cell)
  claim 0 < from.opening(cell) * (whole - part) + to.opening(cell) * part < 12 * whole
}

fn Wall.angles_after(self, strip: Strip, turn: Int) -> List<Int> {
  linked = @linked_to(strip)
  List.filled_by(@angles.size, other => @angles[other] + (if linked.has(other) { turn } else { 0 }))
}

fn first_collapsed(lattice: Lattice, angles: [Int]) -> Cell? {
  if lattice.cells.first_where(cell => not is_open(angles, cell)) is some(cell) { return cell }
  lattice.half_cells.first_where(cell => not is_open(angles, cell))
}

fn is_open(angles: [Int], cell: Cell) -> Bool {
  0 < angles[cell.falling] - angles[cell.rising] < notches_in_half_turn
}

fn is_within_stops(angles: [Int]) -> Bool { angles.all(angle => -end_stop <= angle <= end_stop) }

fn are_distinct(cells: [Cell]) -> Bool {
  for later in 0..cells.size {
    if cells[..later].has(cells[later]) { return false }
  }

  true
}

// The angle that `other` should have once `strip` has swung.
pub spec fn swung(wall: Wall, strip: Strip, turn: Int, other: Strip) -> Int {
  if linked_strips(wall.braces, strip).has(other) {
    wall.angles[other] + turn
  } else {
    wall.angles[other]
  }
}

spec fn stays_open(wall: Wall, strip: Strip, turn: Int, cell: Cell) -> Bool {
  0 < swung(wall, strip, turn, cell.falling) - swung(wall, strip, turn, cell.rising) < 12
}

pub spec fn has_room(wall: Wall, strip: Strip, turn: Int) -> Bool {
  (every cell in wall.lattice.cells { stays_open(wall, strip, turn, cell) })
    and (every cell in wall.lattice.half_cells { stays_open(wall, strip, turn, cell) })
    and (every other in 0..wall.angles.size { -11 <= swung(wall, strip, turn, other) <= 11 })
}

// The reason that's given is a true one. The end stop is blamed only if no diamond is in the way.
pub spec fn stops_swing(refusal: Refusal, wall: Wall, strip: Strip, turn: Int) -> Bool {
  if strip >= wall.angles.size { return refusal == :no_such_place }
  hinges = wall.lattice.cells + wall.lattice.half_cells
  match refusal {
    :inside_out(cell) => hinges.has(cell) and not stays_open(wall, strip, turn, cell)
    :end_stop => (every cell in hinges { stays_open(wall, strip, turn, cell) })
      and any other in 0..wall.angles.size { not (-11 <= swung(wall, strip, turn, other) <= 11) }
    :cell_taken | :no_such_place => false
  }
}

pub spec fn stops_brace(refusal: Refusal, wall: Wall, brace: Size, to: Cell) -> Bool {
  match refusal {
    :cell_taken => wall.braces.has(to)
    :no_such_place => brace >= wall.braces.size or not wall.lattice.cells.has(to)
    :inside_out(_) | :end_stop => false
  }
}
