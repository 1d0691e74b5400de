// Eases a drawn wall toward the real one. Every strip goes the same part of its way, so the walls
// that are drawn in between are as sound as the two at the ends.
import ./lattice { Cell, Lattice }
import ./wall { Wall }

// Drawn angles are whole ticks, so that rounding can't add up to a bent brace or a flat diamond.
const ticks_per_notch = 1000

const milliseconds_to_halve = 38.0
const close_enough = 10

// The part of its way that a strip still has to go after a frame, in thousandths.
type Kept = Int where 0 <= it < 1000

// A wall as it's drawn in one frame, when its strips may be between notches.
pub type Stance { pub readonly lattice: Lattice, ticks: List<Int> }
  claim @ticks.size == @lattice.strip_count
  claim every angle in @ticks { -11 * ticks_per_notch <= angle <= 11 * ticks_per_notch }
  // No diamond is ever drawn less than a notch from flat.
  claim every cell in @lattice.cells { is_well_open(@ticks, cell) }
  claim every cell in @lattice.half_cells { is_well_open(@ticks, cell) }

pub fn Stance.of(wall: Wall) -> Stance {
  claim result.lattice == wall.lattice
  claim every strip, angle in wall.angles { result.ticks[strip] == angle * ticks_per_notch }

  Stance { lattice: wall.lattice, ticks: wall.angles.map(angle => angle * ticks_per_notch) }
}

// These are in notches.
pub fn Stance.angles(self) -> List<F64> { @ticks.map(angle => F64(angle) / F64(ticks_per_notch)) }

// What to draw for `wall`, if this was drawn last. Gliding would bend a brace that holds another
// angle here, so then the wall has to jump.
pub fn Stance.fitted_to(self, wall: Wall) -> Stance {
  claim holds_braces(result, wall)
  claim result == (if holds_braces(self, wall) { self } else { Stance.of(wall) })

  can_glide = @lattice == wall.lattice and wall.braces.all(brace => {
    @ticks[brace.falling] - @ticks[brace.rising] == wall.opening(brace) * ticks_per_notch
  })

  if can_glide { self } else { Stance.of(wall) }
}

// The next frame.
pub fn Stance.glided(self, wall: Wall, milliseconds: F64) -> Stance {
  require @lattice == wall.lattice
  claim result.lattice == wall.lattice
  claim if holds_braces(self, wall) { holds_braces(result, wall) }

  // A strip that's in place stays there. Any other gets nearer, and never goes past.
  claim every strip, angle in wall.angles {
    is_on_the_way(@ticks[strip], result.ticks[strip], angle * ticks_per_notch)
  }

  kept: Kept = ((-milliseconds / milliseconds_to_halve).exp2() * 1000).to_int_clamped(0, 999)
  rest = Stance.of(wall)
  gaps = List.filled_by(@ticks.size, strip => shrunk(@ticks[strip] - rest.ticks[strip], kept))
  if gaps.all(gap => gap.abs() < close_enough) { return rest }
  Stance {
    lattice: @lattice,
    ticks: List.filled_by(@ticks.size, strip => rest.ticks[strip] + gaps[strip]),
  }
}

fn shrunk(gap: Int, kept: Kept) -> Int { gap * kept / 1000 }

spec fn is_well_open(ticks: [Int], cell: Cell) -> Bool {
  cell.rising < cell.falling < ticks.size
    and ticks_per_notch <= ticks[cell.falling] - ticks[cell.rising] <= 11 * ticks_per_notch
}

// Every braced diamond is drawn at its exact angle.
spec fn holds_braces(stance: Stance, wall: Wall) -> Bool {
  stance.lattice == wall.lattice and every brace in wall.braces {
    stance.ticks[brace.falling] - stance.ticks[brace.rising]
      == wall.opening(brace) * ticks_per_notch
  }
}

spec fn is_on_the_way(from: Int, now: Int, to: Int) -> Bool {
  now == to or from < now < to or to < now < from
}
