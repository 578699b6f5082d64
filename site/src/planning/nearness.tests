import ../rules/fixtures { at }
import ../vector { xy }

const place = xy(500.0, 500.0)

test "reach is a circle, and includes its edge" {
  expect is_in_reach(at(503, 504), place, 5.0) and not is_in_reach(at(504, 504), place, 5.0)
  expect nearest([at(503, 504)], place, 5.0) == 0 and nearest([at(504, 504)], place, 5.0) is none
  expect nearest([], place, 5.0) is none
}

test "the nearest point wins, and of two that are equally near, the later" {
  expect nearest([at(510, 500), at(500, 498), at(505, 500)], place, 20.0) == 1
  expect nearest([at(502, 500), at(498, 500), at(505, 500)], place, 20.0) == 1
}
