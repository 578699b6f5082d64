import math { tau }
import random
import time { Date }
import ./draft { Draft }
import ./editor { Editor }
import ../halls/levels { levels }
import ../halls/nightly
import ../rules/fixtures { at, plain_hall }
import ../rules/hall { Candle, Hall }
import ../rules/room { seat_radius }

const reach = 25.0

fn click(edit editor: Editor, place: Point, dots: [Point]) {
  editor.press(vector.of(place), reach, dots: dots)
  editor.release()
}

fn marks_after(clicks: [Point], dots: [Point]) -> List<Point> {
  var editor = Editor(plain_hall())
  for place in clicks { click(edit editor, place, dots) }

  editor.draft.marks
}

test "a click goes to a dot that's in reach, and to no other" {
  expect marks_after([at(525, 300)], [at(500, 300)]) == [at(500, 300)]
  expect marks_after([at(526, 300)], [at(500, 300)]) == [at(526, 300)]
}

test "dots that are close together are taken in order, and after that by nearness" {
  dots: List<Point> = [at(500, 300), at(501, 300), at(510, 300)]
  expect marks_after([at(510, 300), at(510, 300), at(490, 300)], dots) == dots
  expect marks_after(dots + [at(600, 400), at(503, 300)], dots) == dots + [at(600, 400), dots[1]]
}

test "a dot that the known walk comes back to counts both times" {
  dots = [at(500, 300), at(600, 400), at(500, 300), at(510, 300)]
  expect marks_after(dots, dots) == dots
}

test "a second click on a dot adds nothing, not even a step to undo" {
  var editor = Editor(plain_hall())
  for place in [at(490, 300), at(510, 300)] { click(edit editor, place, [at(500, 300)]) }

  editor.undo()
  expect editor.draft.marks.is_empty() and not editor.can_undo()
}

test "a dot doesn't lengthen a walk that has ended" {
  dots = [at(1000, 400), at(1010, 400)]
  expect marks_after(dots, dots) == [at(1000, 400)]
}

// The empty seat is at (300, 700), and its circle ends at x = 326.
fn draft_after(clicks: [Point], dot: Point) -> Draft {
  var editor = Editor(plain_hall())
  for place in clicks {
    editor.press(vector.of(place), 80.0, dots: [dot])
    editor.release()
  }

  editor.draft
}

test "a dot in reach wins over a seat, except inside the seat's circle" {
  dot = at(350, 700)
  expect draft_after([at(327, 700)], dot) == Draft { marks: [dot] }
  expect draft_after([at(325, 700)], dot) == Draft { seat: 1 }
  expect draft_after([at(250, 700)], dot) == Draft { seat: 1 }
}

test "a click inside a seat's circle is the seat's, even once the walk has turned at that dot" {
  marks: List<Point> = [at(350, 700), at(500, 500)]
  expect draft_after(marks + [at(300, 700)], marks[0]) == Draft { seat: 1, marks }
}

test "a click on a dot beside a seat leaves the visitor be, even once the walk has ended" {
  expect draft_after([at(1000, 400), at(350, 700)], at(350, 700))
    == Draft { marks: [at(1000, 400)] }
}

test "a drag draws and moves corners just as it does with no dots" (
  clicks: List<Point>,
  start: Point,
  path: List<Point>,
) {
  var plain = Editor(plain_hall())
  for place in clicks { click(edit plain, place, []) }

  for from in [start] + plain.draft.marks[..min(plain.draft.marks.size, 2)] {
    if plain.target(vector.of(from), reach) is :seat(_) | :nothing { continue }
    var editors = [plain, plain]
    editors[0].press(vector.of(from), reach)
    editors[1].press(vector.of(from), reach, dots: [vector.nearest_point(vector.of(from) * 0.99)])
    for edit editor in editors {
      editor.drag(vector.of(from) + vector.xy(9.0, 0.0), is_slip: true)
      editor.drag(vector.of(from) + vector.xy(20.0, 0.0))
      for place in path { editor.drag(vector.of(place)) }
      editor.release()
    }

    expect editors[1].draft == editors[0].draft
  }
}

fn follow_the_dots(hall: Hall, how_far: F64, seed: Int) {
  for candle in Candle.all { follow_with(candle, hall, how_far, seed) }
}

// Each click misses by any amount that's within reach, short of landing on a seat, and slips.
fn follow_with(candle: Candle, hall: Hall, how_far: F64, seed: Int) {
  var rng = random.new(seed), editor = Editor(hall, candle: candle)
  (seat, dots) = (hall.known_route.seat, hall.known_route.corners)
  editor.replace(Draft { seat })
  for dot in dots {
    var place = vector.of(dot) + vector.polar(tau * rng.float(), how_far * rng.float())
    if hall.room.seats.any(it => vector.distance(vector.of(it), place) <= F64(seat_radius)) {
      place = vector.of(dot)
    }

    editor.press(place, how_far, dots: dots)
    editor.drag(place + vector.polar(tau * rng.float(), how_far / 4.0), is_slip: true)
    editor.release()
  }

  expect editor.draft == Draft { seat, marks: dots }
  expect editor.walk.ending == :complete and editor.walk.burned == hall.par
}

// A mouse reaches 13 cm on a large screen, and a finger 100 cm on a small one.
test "the dots of each hall can be followed, whatever the reach" (seed: u16, extra: u8) {
  for level in levels { follow_the_dots(level.hall, 5.0 + F64(extra), seed) }
}

// 2028-03-13 has two dots that are 1 cm apart, and the two dates after it are nearly as close.
test "the dots of a night can be followed, even where they're very close together" {
  set_time_limit(240s)
  january = List.filled_by(10, i => "2027-01-{(i + 1).zero_pad(2)}")
  for night in january + ["2028-03-13", "2027-07-06", "2029-07-08"] {
    hall = nightly.level(Date.parse(night) else panic("it's a date")).hall
    for seed in 0..12 { follow_the_dots(hall, 13.0 + 10.0 * F64(seed), seed) }
  }
}
