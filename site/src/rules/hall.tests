import ./fixtures { at, plain_room }
import ./geometry { Point }

const eastward = Route { corners: [at(1000, 400)] }

test "the candle has the spare wax that was asked for, rounded up to half a meter" {
  hall = Hall.of(plain_room, eastward, 20) else panic("the route is complete")
  expect hall.par == 5100 and hall.wax == 6500
  expect Hall.of(plain_room, eastward, 0)?.wax == 5500
}

test "there's no hall without a route that completes its picture" {
  expect Hall.of(plain_room, Route { corners: [at(800, 400)] }, 200) is none
  expect Hall.of(plain_room, Route { ..eastward, seat: 2 }, 20) is none
  expect Hall.of(Room { ..plain_room, patches: [] }, eastward, 20) is none
}

test "any route that completes the picture makes a hall" (corners: List<Point>, spare: u8) {
  route = Route { corners: [at(800, 400)] + corners }
  is_complete = follow(plain_room, route, 100_000_000).ending == :complete
  expect (Hall.of(plain_room, route, spare) is not none) == is_complete
}
