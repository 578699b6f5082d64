import ./fixtures { at, plain_room }

test "the legs stop before one that goes through a column" {
  legs = open_legs(plain_room, [at(700, 800), at(700, 400), at(1400, 400), at(700, 300)])
  expect legs.map(leg => leg.end()) == [5000, 9000]
}

test "footfalls come every two centimeters, and at each corner" {
  legs = open_legs(plain_room, [at(405, 400), at(405, 400), at(405, 403)])
  footfalls = footfalls_along(legs, plain_room.door, 1000)
  expect footfalls.map(footfall => footfall.walked) == [0, 20, 40, 50, 70, 80]
  expect footfalls.map(footfall => footfall.at)
    == [at(400, 400), at(402, 400), at(404, 400), at(405, 400), at(405, 402), at(405, 403)]
}

test "the last footfall is where the wax runs out" {
  legs = open_legs(plain_room, [at(700, 400), at(700, 800)])
  expect footfalls_along(legs, plain_room.door, 3510).last()
    == Footfall { at: at(700, 451), walked: 3510 }
}
