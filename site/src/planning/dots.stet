// The known walk only just touches its wedges, so a click that's meant for one of its dots has to
// land on the very centimeter. Some dots are closer together than a hand can aim, and then their
// order tells them apart.
import ./nearness { is_in_reach }
import ../rules/geometry { Point }
import ../vector { Vector }

// A known walk may come back to a place, and then it takes a second visit to have the second dot.
fn is_taken(dots: [Point], index: Size, corners: [Point]) -> Bool {
  dot = dots[index]
  corners.count(corner => corner == dot) > dots[..index].count(earlier => earlier == dot)
}

// Whether the known walk, as far as this dot, turns there more often than these corners do.
spec fn is_owed(dots: [Point], index: Int, corners: [Point]) -> Bool {
  0 <= index < dots.size
    and dots[..index + 1].count(dot => dot == dots[index])
      > corners.count(corner => corner == dots[index])
}

// The earliest dot in reach that a walk with these corners doesn't have yet.
pub fn next_in_reach(dots: [Point], corners: [Point], place: Vector, reach: F64) -> Size? {
  claim if result is some(index) {
    is_owed(dots, index, corners) and is_in_reach(dots[index], place, reach)
  }

  claim every i, dot in dots {
    if is_owed(dots, i, corners) and is_in_reach(dot, place, reach) {
      result is some(index) and index <= i
    }
  }

  // However the walk has strayed, a dot that it has never been to isn't passed over for a later
  // one.
  claim every i, dot in dots {
    if not corners.has(dot) and is_in_reach(dot, place, reach) {
      result is some(index) and index <= i
    }
  }

  // Whoever has followed the dots so far, and aims at the next, gets that one and no other.
  spec next = corners.size
  claim if next < dots.size and corners == dots[..next] and is_in_reach(dots[next], place, reach) {
    result == next
  }

  for index, dot in dots {
    if is_in_reach(dot, place, reach) and not is_taken(dots, index, corners) { return index }
  }

  none
}
