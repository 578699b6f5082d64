import ../halls/levels { levels }
import ../rules/fixtures { at, plain_room }
import ../rules/legs { open_legs, total_length }
import ../vector { xy }

test "a place that's free is kept, and any other moves to the nearest that is" {
  expect footing(plain_room, xy(700.2, 300.0)) == at(700, 300)
  expect footing(plain_room, xy(700.0, -500.0)) == at(700, 152)
  expect footing(plain_room, xy(1190.0, 400.0)) == at(1139, 400)
  expect footing(plain_room, xy(1200.0, 400.0)) == at(1262, 400)
}

test "a clear line needs no more corners" {
  expect corners_through(plain_room, [at(900, 300), at(900, 700)]) == [at(900, 300), at(900, 700)]
}

test "the way around a column takes the nearer side, and is nearly as short as a taut string" {
  corners = corners_through(plain_room, [at(1100, 410), at(1300, 410)])
  expect corners.all(corner => corner.y >= 410)

  // From (1100, 410), two tangents of 80.6 cm and an arc of 64.8 cm make 226.0 cm.
  legs = open_legs(plain_room, corners)
  expect legs.size == corners.size and 2260 <= total_length(legs) - legs[0].end() <= 2300
}

test "in every hall, the bearer can get from any place to any other" (places: List<Point>) {
  for level in levels {
    room = level.hall.room
    marks = places.map(place => footing(room, vector.of(place)))
    corners = corners_through(room, marks)
    expect open_legs(room, corners).size == corners.size
    expect marks.all(mark => corners.has(mark))

    // No claim says that a route with a detour takes its marks in order.
    var reached = 0
    for corner in corners {
      if marks.get(reached) == corner { reached += 1 }
    }

    expect reached == marks.size
  }
}

test "in every hall, the bearer can get from the edge of any obstacle to the edge of any other" {
  for level in levels {
    room = level.hall.room
    rims = room.obstacles().flat_map(disc => {
      List.filled_by(7, i => footing(room, vector.of(disc.center) + vector.polar(0.9 * F64(i))))
    })

    for from in rims {
      corners = corners_through(room, rims.flat_map(to => [from, to]))
      expect open_legs(room, corners).size == corners.size
    }
  }
}

test "a player can draw each known route exactly, even where it brushes a wall" {
  for level in levels {
    (room, corners) = (level.hall.room, level.hall.known_route.corners)
    expect corners_through(room, corners.map(corner => footing(room, vector.of(corner)))) == corners
  }
}
