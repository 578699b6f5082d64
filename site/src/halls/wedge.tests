import ./levels { levels }
import ./masonry { at }
import ../rules/fixtures { disc, plain_room }

fn distance_to_edge(corners: [Vector], place: Vector) -> F64? {
  List
    .filled_by(corners.size, i => {
      vector.distance_to_line(corners[i], corners[(i + 1) % corners.size], place)
    })
    .min()
}

fn expect_true_outline(room: Room, patch: Patch, visitor: Point) {
  corners = outline(room, patch, visitor)
  for x in 0..1600 by 23 {
    for y in 0..1040 by 23 {
      if not room.is_inside(at(x, y)) { continue }
      place = vector.of(at(x, y))
      if vector.encloses(corners, place) != patch.glints(at(x, y), visitor, room.columns) {
        expect distance_to_edge(corners, place) is some(error) and error < 4.0
      }
    }
  }
}

test "each wedge is drawn where its patch glints, to within 4 cm" {
  set_time_limit(120s)
  for level in levels {
    room = level.hall.room
    for visitor in room.seats {
      for patch in room.patches { expect_true_outline(room, patch, visitor) }
    }
  }
}

test "a patch that the visitor can't see has no wedge" {
  room = Room { ..plain_room, columns: [disc(300, 300, 30)] }
  expect outline(room, room.patches[0], room.seats[0]).is_empty()
  expect not outline(room, room.patches[1], room.seats[0]).is_empty()
}
