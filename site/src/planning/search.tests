import ../rules/fixtures { disc, plain_room }

test "the search finds the shortest walk in a room where that can be worked out by hand" {
  // The second wedge's near edge leaves (500, 900) at 39.3 degrees from straight up, so it's 3.94 m
  // from the door.
  room = Room { ..plain_room, patches: plain_room.patches[1..] }
  var rng = random.new(1)
  route = short_route(room, 0, 20, edit rng) else panic("there's a route")
  expect 3935 <= follow(room, route, 99_000).burned <= 3960
}

test "the search lights both patches from where their wedges cross" {
  // The near edges cross at (827, 500), which is 4.39 m from the door.
  var rng = random.new(1)
  route = short_route(plain_room, 0, 20, edit rng) else panic("there's a route")
  walk = follow(plain_room, route, 99_000)
  expect walk.ending == :complete and 4300 <= walk.burned <= 4400
}

test "there's no route from a seat that can't see a patch" {
  var rng = random.new(1)
  expect short_route(Room { ..plain_room, columns: [disc(300, 300, 30)] }, 0, 20, edit rng) is none
}
