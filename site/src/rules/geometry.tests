import ./fixtures { at }

const column = Disc { center: Point { x: 500, y: 500 }, radius: 50 }

expect at(0, 0).millimeters_to(at(300, 400)) == 5000
expect at(0, 0).millimeters_to(at(1, 1)) == 15
expect at(7, 7).millimeters_to(at(7, 7)) == 0
expect at(100, 200).toward(at(0, 300), 1, 3) == at(67, 233)

test "a disc blocks a line through it, but not one that grazes it or stops short" {
  expect column.blocks(at(100, 451), at(900, 451))
  expect not column.blocks(at(100, 450), at(900, 450))
  expect not column.blocks(at(100, 500), at(450, 500))
  expect column.blocks(at(100, 500), at(451, 500))
  expect not column.blocks(at(560, 500), at(900, 500))
}

test "a line of no length is blocked only inside the disc" {
  expect column.blocks(at(510, 500), at(510, 500))
  expect not column.blocks(at(600, 500), at(600, 500))
}

test "a line is blocked in both directions or in neither" (disc: Disc, from: Point, to: Point) {
  expect disc.blocks(from, to) == disc.blocks(to, from)
}
