// The known walk only just touches its wedges, so a click that's meant for one of its dots has to
// land on the very centimeter. Some dots are closer together than a hand can aim, and then their
// order tells them apart.
import ../rules/geometry { Point }
import ../vector { Vector }

fn is_in_reach(dot: Point, place: Vector, reach: F64) -> Bool {
  vector.distance(vector.of(dot), place) <= reach
}

// A known walk may come back to a place, and then it takes a second visit to have the second dot.
fn is_taken(dots: [Point], index: Size, corners: [Point]) -> Bool {
  dot = dots[index]
  corners.count(corner => corner == dot) > dots[..index].count(earlier => earlier == dot)
}

// The earliest dot in reach that a walk with these corners doesn't have yet.
pub fn next_in_reach(dots: [Point], corners: [Point], place: Vector, reach: F64) -> Size? {
  claim if result is some(index) { index < dots.size and is_in_reach(dots[index], place, reach) }

  // Whoever has followed the dots so far, and aims at the next, gets that one and no other.
  spec next = corners.size
  claim if next < dots.size and corners == dots[..next] and is_in_reach(dots[next], place, reach) {
    result == next
  }

  for index, dot in dots {
    if is_in_reach(dot, place, reach) and not is_taken(dots, index, corners) { return index }
  }

  none
}
