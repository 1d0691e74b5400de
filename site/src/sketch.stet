// Reads a wall from a sketch, in which `o` is a diamond and `X` is a braced one:
//
//     o X o
//      o o
//     X o o
import ./lattice { Cell, Lattice }
import ./wall { Wall }

// A diamond's place in the sketch, counted along the two diagonals.
data Mark { rising: Int, falling: Int, is_braced: Bool }

// The angles are those of the rising strips and the falling strips, each from the left.
pub fn wall_from(sketch: Str, rising: [Int], falling: [Int]) -> Wall? {
  marks = marks_in(sketch)
  first_rising = try marks.map(mark => mark.rising).min()
  first_falling = try marks.map(mark => mark.falling).min()
  var cells = List<Cell>(), braces = List<Cell>()
  for mark in marks {
    cell = Cell {
      rising: (mark.rising - first_rising) / 2,
      falling: (mark.falling - first_falling) / 2 + rising.size,
    }

    cells.push(cell)
    if mark.is_braced { braces.push(cell) }
  }

  if not cells.all(cell => cell.rising < rising.size) { return none }
  Wall.of(try Lattice.of(rising.size + falling.size, cells), rising + falling, braces)
}

fn marks_in(sketch: Str) -> List<Mark> {
  var marks = List<Mark>()
  for row, line in sketch.lines() {
    for column, letter in line.bytes {
      if letter == ' ' { continue }
      marks.push(Mark { rising: column - row, falling: column + row, is_braced: letter == 'X' })
    }
  }

  marks
}
