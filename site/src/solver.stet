// Finds a short way to the goal, for hints. It's a beam search: after each move, it keeps only the
// few walls that look nearest to the goal. So it's quick, but may miss the very shortest way.
import ./game { Move, wall_after }
import ./wall { Wall }

const beam_width = 40
const longest_plan = 24

data Trail { wall: Wall, moves: List<Move> }
data Candidate { trail: Size, move: Move, distance: Int }

// Returns none if it finds no way.
pub fn plan(wall: Wall, goal: Wall) -> List<Move>? {
  claim if result is some([]) { wall.angles == goal.angles }

  var trails: List<Trail> = [Trail { wall, moves: [] }]
  var seen = Set.of([fingerprint(wall)])
  for _ in 0..=longest_plan {
    if trails.first_where(t => t.wall.angles == goal.angles) is some(done) { return done.moves }
    trails = extend(trails, goal, edit seen)
  }

  none
}

fn extend(trails: [Trail], goal: Wall, edit seen: Set<List<Int>>) -> List<Trail> {
  claim every trail in result { not trail.moves.is_empty() }

  var kept = List<Trail>()
  for candidate in candidates(trails, goal).sorted_by(candidate => candidate.distance) {
    if kept.size == beam_width { break }
    trail = trails[candidate.trail]
    wall = moved(trail.wall, candidate.move)
    if seen.has(fingerprint(wall)) { continue }
    seen.add(fingerprint(wall))
    kept.push(Trail { wall, moves: trail.moves + [candidate.move] })
  }

  kept
}

fn candidates(trails: [Trail], goal: Wall) -> List<Candidate> {
  var found = List<Candidate>()
  for index, trail in trails {
    for move in legal_swings(trail.wall) + legal_shifts(trail.wall) {
      found.push(Candidate {
        trail: index,
        move,
        distance: distance(moved(copy trail.wall, move), goal),
      })
    }
  }

  found
}

pub fn moved(take wall: Wall, move: Move) -> Wall {
  wall_after(wall, move) catch _ { panic("The solver tried a move that isn't legal.") }
}

pub fn legal_swings(wall: Wall) -> List<Move> {
  var moves = List<Move>()
  for strip in 0..wall.angles.size {
    if wall.linked_to(strip).min() != strip { continue }
    for turn in wall.reach(strip, -1)..=wall.reach(strip, 1) {
      if turn != 0 { moves.push(:swing(strip, turn)) }
    }
  }

  moves
}

pub fn legal_shifts(wall: Wall) -> List<Move> {
  var moves = List<Move>()
  for brace in 0..wall.braces.size {
    for cell in wall.free_cells() { moves.push(:shift(brace, cell)) }
  }

  moves
}

// A guess at the work that's left. Linked strips need a swing for each different turn that they
// have to make, and a brace that holds the wrong angle has to move. The weights are from trial.
fn distance(wall: Wall, goal: Wall) -> Int {
  turns = List.filled_by(wall.angles.size, strip => goal.angles[strip] - wall.angles[strip])
  var swings = 0
  for strip, turn in turns {
    if turn == 0 { continue }
    if not wall.linked_to(strip).any(other => other < strip and turns[other] == turn) {
      swings += 1
    }
  }

  3 * swings + 2 * wall.braces.count(brace => turns[brace.rising] != turns[brace.falling])
}

// Braces are all alike, so walls that differ only in which one is where have the same fingerprint.
pub fn fingerprint(wall: Wall) -> List<Int> {
  wall.angles + wall.lattice.cells.map(cell => Int(wall.braces.has(cell)))
}
