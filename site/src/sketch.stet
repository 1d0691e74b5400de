// Reads a wall from a sketch, in which `o` is a diamond and `X` is a braced one:
//
//     o X o
//      o o
//     X o o
import ./lattice { Cell, Lattice }
import ./wall { Wall }

// A diamond's place in the sketch, counted along the two diagonals.
data Mark { rising: Int, falling: Int, is_braced: Bool }

// The angles are those of the rising strips and then the falling ones, each from the left.
pub fn wall_from(sketch: Str, angles: [Int]) -> Wall? {
  marks = marks_in(sketch)
  first_rising = try marks.map(mark => mark.rising).min()
  first_falling = try marks.map(mark => mark.falling).min()
  rising_count = (try marks.map(mark => mark.rising - first_rising).max()) / 2 + 1
  var cells = List<Cell>(), braces = List<Cell>()
  for mark in marks {
    cell = Cell {
      rising: (mark.rising - first_rising) / 2,
      falling: (mark.falling - first_falling) / 2 + rising_count,
    }

    cells.push(cell)
    if mark.is_braced { braces.push(cell) }
  }

  Wall.of(try Lattice.of(angles.size, cells), angles, braces)
}

fn marks_in(sketch: Str) -> List<Mark> {
  var marks = List<Mark>()
  for row, line in sketch.lines() {
    for column, letter in line.bytes {
      if letter == ' ' { continue }
      marks.push(Mark { rising: column - row, falling: column + row, is_braced: letter == 'X' })
    }
  }

  marks
}
