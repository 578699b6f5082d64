import ./fixtures { at, plain_room }
import ./geometry { Point }

const eastward = Route { corners: [at(1000, 400)] }

test "the candle has the spare wax that was asked for, rounded up to half a meter" {
  hall = Hall.of(plain_room, eastward, 20) else panic("the route is complete")
  expect hall.par == 5100 and hall.wax == 6500
  expect Hall.of(plain_room, eastward, 0)?.wax == 5500
}

test "there's no hall without a route that completes its picture" {
  expect Hall.of(plain_room, Route { corners: [at(800, 400)] }, 200) is none
  expect Hall.of(plain_room, Route { ..eastward, seat: 2 }, 20) is none
  expect Hall.of(Room { ..plain_room, patches: [] }, eastward, 20) is none
}

test "there's no hall whose known route runs into a column, even after the last glint" {
  route = Route { corners: [at(1000, 400), at(1400, 400)] }
  expect follow(plain_room, route, 9000).ending == :complete
  expect Hall.of(plain_room, route, 20) is none
}

test "any open route that completes the picture makes a hall" (corners: List<Point>, spare: u8) {
  route = Route { corners: [at(800, 400)] + corners }
  walk = follow(plain_room, route, 100_000_000)
  open_part = Route { corners: walk.legs.map(leg => leg.to) }
  is_complete = walk.ending == :complete
  expect (Hall.of(plain_room, open_part, spare) is not none) == is_complete
  expect (Hall.of(plain_room, route, spare) is not none) == (is_complete and route == open_part)
}
