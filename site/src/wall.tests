import ./sketch { wall_from }

// The strips are 0 to 2 and 3 to 5. The braces join 1 to 3 and 1 to 4.
fn small_wall() -> Wall {
  wall_from("X o\n X\no o", [-3, -3, -3, 3, 3, 3]) else panic("The sketch is unsound.")
}

fn at(rising: Strip, falling: Strip) -> Cell { Cell { rising, falling } }

test "a sketch gives the cells, the dents in the rim and the braces" {
  wall = small_wall()
  expect wall.lattice.cells == [at(1, 3), at(2, 4), at(1, 4), at(0, 4), at(1, 5)]
  expect wall.lattice.half_cells == [at(0, 3), at(0, 5), at(2, 3), at(2, 5)]
  expect wall.braces == [at(1, 3), at(1, 4)]
}

test "a sketch that's empty, short of angles or inside out makes no wall" {
  expect wall_from("", []) is none
  expect wall_from("o o\n o", [-3, 3, 3]) is none
  expect wall_from("o", [3, -3]) is none
}

test "a swing carries along a chain of braces, and no further" {
  var wall = small_wall()
  wall.swing(3, 2)
  expect wall.angles == [-3, -1, -3, 5, 5, 3]
  wall.swing(0, -1)
  expect wall.angles == [-4, -1, -3, 5, 5, 3]
}

test "a swing may nearly flatten a diamond, but not quite" {
  var wall = small_wall()
  expect wall.swing(5, -6) fails Refusal.inside_out(Cell { rising: 1, falling: 5 })
  expect wall.swing(5, 6) fails Refusal.inside_out(Cell { rising: 1, falling: 5 })
  wall.swing(5, -5)
  expect wall.angles == [-3, -3, -3, 3, 3, -2]
}

test "two diamonds can't be swung through each other at the rim" {
  var wall = small_wall()
  wall.swing(5, -4)
  expect wall.swing(2, 2) fails Refusal.inside_out(Cell { rising: 2, falling: 5 })
}

test "a rigid wall turns as a whole, as far as the end stop" {
  var wall = wall_from("X", [-3, 3]) else panic("The sketch is unsound.")
  wall.swing(0, 8)
  expect wall.angles == [5, 11]
  expect wall.swing(0, 1) fails Refusal.end_stop
}

test "a brace moves only to a whole diamond that's free" {
  var wall = small_wall()
  expect wall.move_brace(0, at(1, 4)) fails Refusal.cell_taken
  expect wall.move_brace(0, at(0, 3)) fails Refusal.no_such_place
  wall.move_brace(0, at(2, 4))
  expect wall.linked_to(2).sorted() == [1, 2, 4]
  expect wall.linked_to(3) == [3]
}

test "a strip's reach ends at the last notch that's allowed" {
  wall = small_wall()
  expect (wall.reach(5, -1), wall.reach(5, 1)) == (-5, 5)
}

test "a rigid wall reaches from one end stop to the other" {
  wall = wall_from("X", [-11, -10]) else panic("The sketch is unsound.")
  expect (wall.reach(0, -1), wall.reach(0, 1)) == (0, 21)
  expect wall.pulled(0, 21) == (21, none)
  expect wall.pulled(0, 99) == (21, :end_stop) and wall.pulled(0, -1) == (0, :end_stop)
}

test "a pull that goes too far blames the diamond that it meets first" {
  var wall = small_wall()
  wall.swing(5, -4)
  expect wall.pulled(2, 99) == (1, :inside_out(at(2, 5)))
}

test "a wall can't be made past the end stop, or with a brace that's doubled or adrift" {
  Wall { lattice, angles, .. } = take small_wall()
  expect Wall.of(lattice, angles, [at(1, 3)]) is not none
  expect Wall.of(lattice, angles.map(angle => angle + 9), []) is none
  expect Wall.of(lattice, angles, [at(1, 3), at(1, 3)]) is none
  expect Wall.of(lattice, angles, [at(0, 3)]) is none
}
