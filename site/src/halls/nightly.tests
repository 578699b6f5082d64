import ../planning/draft { Draft }

const first_night = Date { year: 2027, month: 1, day: 1 }

test "a date always gives the same hall, and the next date gives another" {
  set_time_limit(120s)
  expect level(first_night) == level(first_night)
  expect level(first_night).hall.room != level(Date { ..first_night, day: 2 }).hall.room
}

test "on any night, a player who draws the known route completes the picture" {
  set_time_limit(240s)
  for days in [-30_000, 100_000] + List.filled_by(30, i => i) {
    hall = level(first_night.plus_days(days) else panic("it's a date")).hall
    walk = Draft { marks: hall.known_route.corners }.walk(hall)
    expect walk.ending == :complete and walk.burned == hall.par
    expect hall.par > 8000 and 100 * hall.wax >= 124 * hall.par
    expect 5 * hall.wax_of(:short) == 4 * hall.wax
    expect walk.lit_count(0) == 0 and hall.room.patches.size >= 7
  }
}

// On these nights, a sliver of a wedge used to reach the door between two columns.
test "no patch glints before the walk has begun" {
  set_time_limit(120s)
  for night in ["2028-08-09", "2029-03-27", "2031-05-25"] {
    hall = level(Date.parse(night) else panic("it's a date")).hall
    expect Draft {}.walk(hall).lit_count(0) == 0
  }
}
