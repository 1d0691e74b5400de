// Eases a drawn wall toward the real one. Every strip goes the same part of its way, so the walls
// that are drawn in between are as sound as the two at the ends.
import ./geometry { exact_angles }
import ./wall { Wall }

const milliseconds_to_halve = 38.0
const close_enough = 0.01

// Gliding would bend a brace that holds another angle in the drawing, so then the wall has to jump.
pub fn can_glide(drawn: [F64], wall: Wall) -> Bool {
  wall.braces.all(brace => {
    (drawn[brace.falling] - drawn[brace.rising]).is_near(F64(wall.opening(brace)), 1e-9)
  })
}

pub fn glided(drawn: [F64], wall: Wall, milliseconds: F64) -> List<F64> {
  kept = (-milliseconds / milliseconds_to_halve).exp2()
  gaps = List.filled_by(drawn.size, strip => (drawn[strip] - F64(wall.angles[strip])) * kept)
  if gaps.all(gap => gap.abs() < close_enough) { return exact_angles(wall) }
  List.filled_by(drawn.size, strip => F64(wall.angles[strip]) + gaps[strip])
}
