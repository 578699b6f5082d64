import ./planning/draft { Draft }
import ./rules/fixtures { at, plain_hall }

test "each patch flashes once, when the bearer reaches its wedge, and goes dark if that's undone" {
  walk = Draft { marks: [at(1000, 400)] }.walk(plain_hall())
  var procession = Procession(2, 0.0)
  expect procession.advance(walk, 1.0, :stately) == 0 and procession.walked(walk) == 2600
  expect procession.advance(walk, 0.5, :stately) == 1 and procession.shone_for == [0.0, none]
  expect procession.advance(walk, 0.5, :stately) == 1 and procession.walked(walk) == 5100
  expect procession.advance(walk, 0.5, :stately) == 0 and procession.shone_for == [1.0, 0.5]

  shorter = Draft { marks: [at(800, 400)] }.walk(plain_hall())
  expect procession.walked(shorter) == 4000
  expect procession.advance(shorter, 0.5, :brisk) == 0 and procession.shone_for == [1.5, none]
}
