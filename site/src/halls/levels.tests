import ./wedge
import ../rules/room { bearer_radius }
import ../vector

test "the known routes and the candles have the lengths that were meant" {
  expect levels.map(level => level.hall.par)
    == [13_510, 16_421, 21_031, 20_641, 25_618, 14_902, 23_789, 20_099]
  expect levels.map(level => level.hall.wax)
    == [22_000, 23_000, 28_500, 27_000, 32_500, 18_000, 28_500, 23_500]
}

// In the last three halls, a fifth less would be 14.40, 22.80 and 18.80 m.
test "the short candles have a fifth less wax, or else just enough for the known route" {
  expect levels.map(level => level.hall.wax_of(:short))
    == [17_600, 18_400, 22_800, 21_600, 26_000, 14_910, 23_790, 20_100]
}

test "every room is convex, so no wall can come between a patch and anyone on the floor" {
  for level in levels {
    for wall in level.hall.room.walls() {
      along = wall.from.to(wall.to)
      expect level.hall.room.outline.all(corner => along.cross(wall.from.to(corner)) >= 0)
    }
  }
}

test "every patch is on a wall, tilted only slightly, and dark until the walk begins" {
  for level in levels {
    room = level.hall.room
    for patch in room.patches {
      wall = masonry.nearest_wall(room.outline, patch.at)
      expect masonry.distance_to(wall, patch.at) < 1.0
      expect masonry.inward(wall).dot(vector.polar(wedge.facing_angle(patch)))
        > (23.0).to_radians().cos()
    }

    for seat in [0, level.hall.known_route.seat] {
      expect level.hall.walk(Route { seat }).lit_count(0) == 0
    }
  }
}

test "there's room to pass between any two things, and between each of them and the walls" {
  for level in levels {
    room = level.hall.room
    for i, disc in room.obstacles() {
      expect room.walls()
        .all(wall => masonry.distance_to(wall, disc.center) > F64(disc.radius + 60))
      for other in room.obstacles()[..i] {
        expect disc.center.millimeters_to(other.center) / 10
          > disc.radius + other.radius + bearer_radius
      }
    }
  }
}
