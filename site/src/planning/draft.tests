import ../halls/levels { levels }
import ../rules/fixtures { at, plain_hall }
import ../rules/rating

test "a wobbly stroke keeps only its real turns" {
  wobbly = Draft { marks: [at(450, 406), at(500, 395), at(600, 400), at(606, 450), at(600, 500)] }
  expect wobbly.straightened(plain_hall(), 0).marks == [at(600, 400), at(600, 500)]
}

test "straightening leaves the marks before the stroke alone" {
  draft = Draft { marks: [at(450, 400), at(500, 400), at(550, 400), at(600, 400)] }
  expect draft.straightened(plain_hall(), 2).marks == [at(450, 400), at(500, 400), at(600, 400)]
}

test "a stroke that doubles back keeps its turn" {
  draft = Draft { marks: [at(500, 400), at(700, 400), at(600, 400)] }
  expect draft.straightened(plain_hall(), 0).marks == [at(700, 400), at(600, 400)]
}

test "a small dip into a wedge is kept, since its glint would be lost" {
  dip = Draft { marks: [at(730, 400), at(750, 398), at(730, 410)] }
  expect dip.walk(plain_hall()).glints[0] is not none
  expect dip.straightened(plain_hall(), 0).marks == [at(750, 398), at(730, 410)]
}

// One straight leg to the same end would meet the last wedge 36 cm later.
test "a stroke that has earned three flames still has them once it's straightened" {
  hall = levels[7].hall
  stroke = [at(381, 237), at(263, 266), at(156, 326)]
  drawn = Draft { seat: 1, marks: hall.known_route.corners[..8] + stroke }
  for draft in [drawn, drawn.straightened(hall, 8)] {
    walk = draft.walk(hall)
    expect walk.ending == :complete and rating.flames(walk.burned, hall.par) == 3
  }
}

// This stroke dips into the first wedge just before the short candle ends, at 12.40 m.
// Straightened, it would only get there afterward.
test "straightening keeps a glint that the short candle only just reaches" {
  hall = plain_hall()
  before = [at(400, 850), at(400, 407), at(730, 400)]
  dip = Draft { marks: before + [at(746, 400), at(730, 410), at(740, 500), at(880, 500)] }
  expect dip.walk_with(hall, :short).glints[0] is not none
  expect dip.straightened(hall, 3).walk_with(hall, :short).glints[0] is none
  expect dip.straightened(hall, 3, candle: :short).walk_with(hall, :short).glints[0] is not none
}

// The last wedge begins within the short candle, but the first footfall in it is at 17.61 m.
test "a walk has the same length with either candle, so one of 17.61 m is too long for the short" {
  draft = Draft { marks: [at(800, 520), at(800, 200), at(800, 411), at(1398, 660)] }
  hall = levels[0].hall
  expect follow(hall.room, draft.route(hall.room), 17_600).ending == :complete
  expect draft.walk(hall).burned == 17_610 and draft.walk_with(hall, :short).ending == :burnt_out
}
