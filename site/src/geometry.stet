// Where a wall's pins are. The floor is at y = 0, and y grows downward, as it does in SVG.
import math { pi }
import ./lattice { Cell, Lattice, Strip }
import ./wall { Wall, notches_in_half_turn }

pub const slat_length = 100.0

// Tags are off center, so that those on two slats that fold together pass each other.
pub const tag_place = 0.68

// A free diamond's dashed ring is drawn out to here, and takes a click or a drop as far.
pub const ring_radius = 14.5

pub data Point { x: F64, y: F64 }

pub fn Point.plus(self, other: Point) -> Point { Point { x: @x + other.x, y: @y + other.y } }
pub fn Point.minus(self, other: Point) -> Point { Point { x: @x - other.x, y: @y - other.y } }
pub fn Point.times(self, factor: F64) -> Point { Point { x: @x * factor, y: @y * factor } }
pub fn Point.distance_to(self, other: Point) -> F64 { (@x - other.x).hypot(@y - other.y) }

pub fn Point.toward(self, other: Point, part: F64) -> Point { @plus(other.minus(self).times(part)) }

// A pin is named after the cell whose left corner it is, even where there's no such cell.
pub data Pin { rising: Size, falling: Size }

pub data Slat { strip: Strip, from: Pin, to: Pin }

// These are a cell's left, top, right and bottom pins.
pub fn pins_of(cell: Cell) -> List<Pin> {
  [(0, 0), (1, 0), (1, 1), (0, 1)].map(((up, down)) => {
    Pin { rising: cell.rising + up, falling: cell.falling + down }
  })
}

// These are a cell's upper left, lower right, upper right and lower left slats.
fn slats_of(cell: Cell) -> List<Slat> {
  pins = pins_of(cell)
  [
    Slat { strip: cell.rising, from: pins[0], to: pins[1] },
    Slat { strip: cell.rising, from: pins[3], to: pins[2] },
    Slat { strip: cell.falling, from: pins[1], to: pins[2] },
    Slat { strip: cell.falling, from: pins[0], to: pins[3] },
  ]
}

pub fn all_pins(lattice: Lattice) -> Set<Pin> { Set.of(lattice.cells.flat_map(pins_of)) }

// A strip's slats are in order from the top of the wall, because its cells are.
pub fn strip_slats(lattice: Lattice, strip: Strip) -> List<Slat> {
  var slats = List<Slat>()
  for slat in lattice.cells.flat_map(slats_of) {
    if slat.strip == strip and not slats.has(slat) { slats.push(slat) }
  }

  slats
}

// The outline is made of the slats that have a cell on one side only.
pub fn rim_slats(lattice: Lattice) -> List<Slat> {
  slats = lattice.cells.flat_map(slats_of)
  slats.filter(slat => slats.count(other => other == slat) == 1)
}

// The box round a wall that stands on the floor, centered on x = 0.
pub data Extent { width: F64, height: F64 }

// A wall at one instant, when its angles may be between notches.
pub type Pose { offsets: List<Point>, origin: Point, pub readonly extent: Extent }

// The way to any pin is one slat from each strip before it. That is why the slats always meet,
// whatever the angles are, without any of them being stretched.
pub fn Pose.new(lattice: Lattice, angles: [F64]) -> Pose {
  var offsets: List<Point> = [Point { x: 0, y: 0 }]
  for strip, angle in angles { offsets.push(offsets[strip].plus(slat_at(angle))) }

  var left = F64.infinity(), top = F64.infinity(), right = -F64.infinity(), bottom = -F64.infinity()
  for pin in all_pins(lattice) {
    point = offsets[pin.rising].plus(offsets[pin.falling])
    left = min(left, point.x)
    right = max(right, point.x)
    top = min(top, point.y)
    bottom = max(bottom, point.y)
  }

  origin = Point { x: (left + right) / 2, y: bottom }
  Pose { offsets, origin, extent: Extent { width: right - left, height: bottom - top } }
}

pub fn pose_of(wall: Wall) -> Pose { Pose(wall.lattice, wall.angles.map(angle => F64(angle))) }

fn slat_at(angle: F64) -> Point {
  radians = angle * pi / F64(notches_in_half_turn)
  Point { x: radians.cos(), y: radians.sin() }.times(slat_length)
}

pub fn Pose.at(self, pin: Pin) -> Point {
  @offsets[pin.rising].plus(@offsets[pin.falling]).minus(@origin)
}

// These are a cell's left, top, right and bottom corners.
pub fn Pose.corners(self, cell: Cell) -> List<Point> { pins_of(cell).map(pin => @at(pin)) }

pub fn Pose.along(self, slat: Slat, part: F64) -> Point {
  @at(slat.from).toward(@at(slat.to), part)
}

pub fn Pose.center(self, cell: Cell) -> Point {
  corners = @corners(cell)
  corners[0].toward(corners[2], 0.5)
}

// The diamond that a brace is dropped in. A wall may overlap itself, so the free diamonds' rings
// come first, as they do for a click, and of those the last, which is drawn in front.
pub fn Pose.cell_at(self, wall: Wall, point: Point) -> Cell? {
  ringed = wall.free_cells().last_where(cell => @center(cell).distance_to(point) <= ring_radius)
  if ringed is not none { return ringed }
  if wall.lattice.cells.first_where(cell => @covers(cell, point)) is some(cell) { return cell }

  // A thin diamond is hard to hit, so a point that's close to its center counts as inside.
  wall.lattice.cells.first_where(cell => @center(cell).distance_to(point) < slat_length / 3)
}

pub fn Pose.covers(self, cell: Cell, point: Point) -> Bool {
  corners = @corners(cell)
  [0, 1, 2, 3].all(side => {
    edge = corners[(side + 1) % 4].minus(corners[side])
    way = point.minus(corners[side])
    edge.x * way.y - edge.y * way.x >= 0
  })
}
