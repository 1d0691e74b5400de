// How a wall is pinned together. This never changes, however the wall is folded.
//
// A strip is a run of diamonds, and owns the parallel slats that cross it like a ladder's rungs.
// In a wall at rest, a strip's slats either rise to the right or fall to the right. Strips are
// numbered from the left, the rising ones first.
import json { Json }

pub type Strip = Size

// A diamond is where two strips cross, and has two slats of each.
pub data Cell { rising: Strip, falling: Strip }
Cell is Json

pub fn Cell.is_in(self, strip: Strip) -> Bool { @rising == strip or @falling == strip }

pub type Lattice {
  pub readonly strip_count: Size,
  pub readonly cells: List<Cell>,
  // The dents in the rim, each between two slats. They hold no brace, but they hinge as cells do.
  pub readonly half_cells: List<Cell>,
}
  claim every cell in @cells { cell.rising < cell.falling < @strip_count }
  claim every cell in @half_cells { cell.rising < cell.falling < @strip_count }

pub fn Lattice.of(strip_count: Size, cells: [Cell]) -> Lattice? {
  claim if result is some(lattice) {
    lattice.strip_count == strip_count and lattice.cells == cells
  }

  if not cells.all(cell => cell.rising < cell.falling < strip_count) { return none }
  Lattice { strip_count, cells, half_cells: dents(strip_count, cells) }
}

// A dent is a missing cell that has two neighbors or more. It hinges only if they take in both of
// its strips, and geometry.tests checks that they do on every wall of the page.
fn dents(strip_count: Size, cells: [Cell]) -> List<Cell> {
  var found = List<Cell>()
  for rising in 0..strip_count {
    for falling in rising + 1..strip_count {
      place = Cell { rising, falling }
      if not cells.has(place) and cells.count(cell => are_neighbors(cell, place)) >= 2 {
        found.push(place)
      }
    }
  }

  found
}

fn are_neighbors(one: Cell, other: Cell) -> Bool {
  (one.rising - other.rising).abs() + (one.falling - other.falling).abs() == 1
}

// Returns the strips that have to swing when `strip` does.
pub fn linked_strips(braces: [Cell], strip: Strip) -> List<Strip> {
  claim terminates
  claim result.size > 0 and result[0] == strip

  // None is missing, since no brace leads out of the result.
  claim every brace in braces { result.has(brace.rising) == result.has(brace.falling) }

  // None is extra, since each is braced to an earlier one, and so by a chain to the first.
  claim every later in 1..result.size {
    any earlier in 0..later { are_braced(braces, result[earlier], result[later]) }
  }

  var found: List<Strip> = [strip]
  while braces.first_where(b => found.has(b.rising) != found.has(b.falling)) is some(brace) {
    decreases braces.count(b => not found.has(b.rising) or not found.has(b.falling))

    found.push(if found.has(brace.rising) { brace.falling } else { brace.rising })
  }

  found
}

// Linked strips swing as one, whichever of them is pulled.
pub proof fn links_are_shared(braces: [Cell], one: Strip, other: Strip) {
  require linked_strips(braces, one).has(other)
  claim every strip: Strip {
    linked_strips(braces, one).has(strip) == linked_strips(braces, other).has(strip)
  }

  all_or_none_linked(braces, one, other, linked_strips(braces, other).size)
  all_or_none_linked(braces, other, one, linked_strips(braces, one).size)
}

// No brace leads out of one strip's links, so they hold all of another's chain, or none of it.
proof fn all_or_none_linked(braces: [Cell], one: Strip, other: Strip, count: Size) {
  spec links = linked_strips(braces, one)
  spec chain = linked_strips(braces, other)

  require count <= chain.size

  claim every at in 0..count { links.has(chain[at]) == links.has(other) }

  if count > 1 { all_or_none_linked(braces, one, other, count - 1) }
}

spec fn are_braced(braces: [Cell], one: Strip, other: Strip) -> Bool {
  braces.has(Cell { rising: one, falling: other })
    or braces.has(Cell { rising: other, falling: one })
}
