import ./fixtures { at, disc, plain_room }

// Along y = 400 the first wedge covers x from 746 to 866, and the second from 910 to 1111.
const eastward = Route { corners: [at(1000, 400)] }

test "each patch glints as the candle enters its wedge, and the walk ends at the last" {
  walk = follow(plain_room, eastward, 9000)
  expect walk.glints
    == [Footfall { at: at(746, 400), walked: 3460 }, Footfall { at: at(910, 400), walked: 5100 }]
  expect walk.ending == :complete and walk.burned == 5100
  expect [3459, 3460, 5099, 5100].map(walked => walk.lit_count(walked)) == [0, 1, 1, 2]
  expect walk.is_lit(0, 3460) and not walk.is_lit(1, 3460)
  expect walk.place(0) == at(400, 400) and walk.place(3465) == at(746, 400)
}

test "the bearer is at the last footfall reached, and waits at either end of the walk" {
  walk = follow(plain_room, Route { corners: [at(405, 400), at(405, 403)] }, 9000)
  expect [-300, 19, 20, 49, 50, 79, 80, 500].map(walked => walk.place(walked)) == [
    at(400, 400), at(400, 400), at(402, 400), at(404, 400), at(405, 400), at(405, 402),
    at(405, 403), at(405, 403),
  ]
}

test "crossing a wedge again doesn't count again" {
  walk = follow(plain_room, Route { corners: [at(880, 400), at(700, 400), at(880, 400)] }, 9000)
  expect walk.lit_count(walk.burned) == 1 and walk.burned == 8400 and walk.ending == :unfinished
}

test "the last drop of wax is enough, and any less isn't" {
  expect follow(plain_room, eastward, 5100).ending == :complete
  short = follow(plain_room, eastward, 5090)
  expect short.ending == :burnt_out and short.burned == 5090 and short.lit_count(5090) == 1
}

test "a walk that's cut off keeps a glint on the last of the wax, and none after it" {
  walk = follow(plain_room, eastward, 9000)
  expect walk.cut_off(5100) == walk
  for (wax, lit) in [(5099, 1), (3460, 1), (3459, 0)] {
    cut = walk.cut_off(wax)
    expect cut.ending == :burnt_out and cut.burned == wax and cut.lit_count(9000) == lit
  }
}

test "a walk that had stopped is burnt out if it's cut off at its very end" {
  for corners in [[at(800, 400)][..], [at(800, 400), at(1400, 400)]] {
    walk = follow(plain_room, Route { corners }, 9000)
    expect walk.cut_off(4001) == walk and walk.cut_off(4000).ending == :burnt_out
  }
}

test "cut off at a footfall, a walk ends as it would with that much wax" (
  corners: List<Point>,
  choice: u16,
) {
  route = Route { corners: [at(800, 400)] + corners }
  walk = follow(plain_room, route, 30_000)
  wax = walk.footfalls[choice % walk.footfalls.size].walked
  (cut, again) = (walk.cut_off(wax), follow(plain_room, route, wax))
  expect cut.glints == again.glints and cut.burned == again.burned and cut.ending == again.ending
}

test "a walk stops at the corner before a column" {
  walk = follow(plain_room, Route { corners: [at(800, 400), at(1400, 400)] }, 20_000)
  expect walk.ending == :blocked and walk.burned == 4000
}

test "something in the way only blocks a walk that would otherwise have gone on" {
  into_the_column = Route { corners: [at(800, 400), at(1400, 400)] }
  expect follow(plain_room, into_the_column, 4001).ending == :blocked
  expect follow(plain_room, into_the_column, 4000).ending == :burnt_out
  expect follow(plain_room, Route { corners: [at(1000, 400), at(1400, 400)] }, 9000).ending
    == :complete
  expect follow(plain_room, Route { corners: [at(1400, 400)] }, 9000).ending == :blocked
  expect follow(plain_room, Route {}, 9000).ending == :unfinished
}

test "a corner that only just touches a wedge makes its patch glint" {
  walk = follow(plain_room, Route { corners: [at(401, 400), at(746, 400), at(401, 400)] }, 9000)
  expect walk.glints[0] == Footfall { at: at(746, 400), walked: 3460 }
}

test "a patch that's hidden from the visitor never glints" {
  room = Room { ..plain_room, columns: [disc(300, 300, 30)] }
  walk = follow(room, eastward, 9000)
  expect not walk.is_lit(0, walk.burned) and walk.is_lit(1, walk.burned)
}

test "another seat has other wedges" {
  walk = follow(plain_room, Route { ..eastward, seat: 1 }, 9000)
  expect walk.glints[0]?.at == at(568, 400)
}

test "walking on never takes a glint away or moves it" (corners: List<Point>, next: Point) {
  before = follow(plain_room, Route { corners }, 30_000)
  after = follow(plain_room, Route { corners: corners + [next] }, 30_000)
  expect after.burned >= before.burned
  for i, glint in before.glints { expect glint is none or after.glints[i] == glint }
}
