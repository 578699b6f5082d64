import ./halls/levels { levels }

test "a walk that's sent goes around a column, as the player's does" {
  rival = Rival.of(levels[0].hall, links.read_walk("0-794-260-1400-660"))
  expect rival.walk.legs.size > 2 and rival.walk.burned.ceil_div(10) == 1352
}

// A proof says nothing about a panic, and this walks corners that are in columns and outside walls.
test "any corners can be sent, and those after the last glint add nothing" (draft: Draft) {
  for level in levels {
    _ = Rival.of(level.hall, Draft { ..draft, seat: draft.seat % 4 }) catch _ {}
    route = level.hall.known_route
    rival = Rival.of(level.hall, Draft { seat: route.seat, marks: route.corners + draft.marks })
    expect rival.walk.burned == level.hall.par
  }
}

test "500 corners that are all in columns are refused" {
  hall = levels[6].hall
  marks = List.filled_by(500, i => hall.room.columns[7 * i % hall.room.columns.size].center)
  expect Rival.of(hall, Draft { marks }) fails Fault.incomplete(..)
}
