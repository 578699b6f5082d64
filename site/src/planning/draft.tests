import ../rules/fixtures { at, plain_hall }

test "a wobbly stroke keeps only its real turns" {
  wobbly = Draft { marks: [at(450, 406), at(500, 395), at(600, 400), at(606, 450), at(600, 500)] }
  expect wobbly.straightened(plain_hall(), 0).marks == [at(600, 400), at(600, 500)]
}

test "the marks before the stroke are left alone" {
  draft = Draft { marks: [at(450, 400), at(500, 400), at(550, 400), at(600, 400)] }
  expect draft.straightened(plain_hall(), 2).marks == [at(450, 400), at(500, 400), at(600, 400)]
}

test "a stroke that doubles back keeps its turn" {
  draft = Draft { marks: [at(500, 400), at(700, 400), at(600, 400)] }
  expect draft.straightened(plain_hall(), 0).marks == [at(700, 400), at(600, 400)]
}

test "a small dip into a wedge is kept, since its glint would be lost" {
  dip = Draft { marks: [at(730, 400), at(750, 398), at(730, 410)] }
  expect dip.walk(plain_hall()).glints[0] is not none
  expect dip.straightened(plain_hall(), 0).marks == [at(750, 398), at(730, 410)]
}
