import ./fixtures { at, disc }

// The visitor is 45 degrees to one side of this patch, so its wedge is 45 degrees to the other.
const flat = Patch { at: at(500, 100), facing: Offset { x: 0, y: 100 }, spread: 10 }
const visitor = at(200, 400)

test "a patch glints from its wedge, up to the very edge" {
  expect flat.glints(at(800, 400), visitor, [])
  expect flat.glints(at(830, 370), visitor, []) and not flat.glints(at(831, 370), visitor, [])
  expect flat.glints(at(770, 430), visitor, []) and not flat.glints(at(769, 430), visitor, [])
}

test "a patch doesn't glint from beside the visitor, from behind, or from its own place" {
  expect not flat.glints(at(210, 400), visitor, [])
  expect not flat.glints(at(450, 50), visitor, [])
  expect not flat.glints(flat.at, visitor, [])
}

test "tilting the tiles swings the wedge twice as far" {
  tilted = Patch { ..flat, facing: Offset { x: -38, y: 92 } }
  expect tilted.glints(at(500, 800), visitor, [])
  expect not tilted.glints(at(800, 400), visitor, [])
}

test "a column stops the glint if it's before the candle or before the visitor" {
  expect not flat.glints(at(800, 400), visitor, [disc(650, 250, 30)])
  expect not flat.glints(at(800, 400), visitor, [disc(350, 250, 30)])
  expect flat.glints(at(800, 400), visitor, [disc(500, 400, 30), disc(900, 500, 30)])
}

fn angle_off(patch: Patch, point: Point) -> F64 {
  toward = F64(point.y - patch.at.y).atan2(F64(point.x - patch.at.x))
  facing = F64(patch.facing.y).atan2(F64(patch.facing.x))
  ((toward - facing).to_degrees() + 180.0).floor_mod(360.0) - 180.0
}

test "the wedge is where a protractor says it is" (tilt: i8, spread: Spread, seat: Point) {
  patch = Patch { at: at(801, 3), facing: Offset { x: tilt, y: 200 }, spread }
  allowed = (F64(spread) / 100.0).atan().to_degrees()
  for x in 0..=1600 by 50 {
    for y in 10..=1040 by 50 {
      (incoming, outgoing) = (angle_off(patch, at(x, y)), angle_off(patch, seat))
      slack = min(allowed - (incoming + outgoing).abs(), 90.0 - max(incoming.abs(), outgoing.abs()))

      // Exactly on an edge, floating point can't say. The tests above cover the edges.
      if slack.abs() > 1e-9 and seat != patch.at {
        expect patch.reflects(at(x, y), seat) == (slack > 0.0)
      }
    }
  }
}
