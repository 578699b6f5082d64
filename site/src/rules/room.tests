import ./fixtures { at, plain_room }

test "the bearer keeps half a meter from the walls" {
  expect plain_room.is_inside(at(700, 150)) and not plain_room.is_inside(at(700, 149))
  expect plain_room.is_inside(at(1450, 850)) and not plain_room.is_inside(at(1451, 850))
  expect not plain_room.is_inside(at(700, 20))
}

test "the bearer's shoulders have to clear the columns and the seats" {
  expect plain_room.is_open(at(1000, 460), at(1400, 460))
  expect not plain_room.is_open(at(1000, 459), at(1400, 459))
  expect plain_room.is_open(at(344, 600), at(344, 800))
  expect not plain_room.is_open(at(343, 600), at(343, 800))
}
