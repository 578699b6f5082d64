// A walk as the player draws it.
import json { Json }
import ./detour
import ../rules/geometry { Point }
import ../rules/hall { Candle, Hall }
import ../rules/room { Room }
import ../rules/walk { Route, Walk, follow, is_all_open }
import ../vector

// The marks are the places that the player chose. The route has those, and any corners that it
// takes to get around columns between them.
pub data Draft { seat: Size = 0, marks: List<Point> = [] }
pub Draft is Json { is_saved = true }

pub fn Draft.route(self, room: Room) -> Route {
  claim result.seat == @seat and result.corners.last() == @marks.last()
  claim every mark in @marks { result.corners.has(mark) }
  claim if is_all_open(room, @marks) { result.corners == @marks }

  Route { seat: @seat, corners: detour.corners_through(room, @marks) }
}

// This is with the full candle, which is how bests and rivals are measured.
pub fn Draft.walk(self, hall: Hall) -> Walk {
  claim @seat < hall.room.seats.size
  claim result == follow(hall.room, @route(hall.room), hall.wax)

  hall.walk(@route(hall.room))
}

pub fn Draft.walk_with(self, hall: Hall, candle: Candle) -> Walk {
  @walk(hall).cut_off(hall.wax_of(candle))
}

pub fn Draft.without(self, mark: Size) -> Draft {
  Draft { ..self, marks: @marks[..mark] + @marks[mark + 1..] }
}

pub fn Draft.with_mark_at(self, mark: Size, point: Point) -> Draft {
  Draft { ..self, marks: @marks[..mark] + [point] + @marks[mark + 1..] }
}

// The place that the walk has reached before this mark.
pub fn Draft.before(self, mark: Int, hall: Hall) -> Point {
  if mark == 0 { hall.room.door } else { @marks[mark - 1] }
}

pub fn Draft.tip(self, hall: Hall) -> Point { @before(@marks.size, hall) }

// How far, in centimeters, a straightened stroke may stray from what was drawn. The loosest is
// tried first.
const tolerances = [24.0, 12.0, 6.0, 3.0]

// A hand wobbles, and each wobble costs wax. This redraws the marks from `first` on with few
// straight legs, unless that would lose a glint that the player has already seen, or take more wax.
pub fn Draft.straightened(self, hall: Hall, first: Size, candle: Candle = :full) -> Draft {
  require first <= @marks.size
  claim if @walk_with(hall, candle) returns before
      and result.walk_with(hall, candle) returns after {
    every i, glint in before.glints { glint is none or after.glints[i] is not none }
  }

  // Lifting the pointer never costs wax, and so never costs a flame.
  claim if @walk_with(hall, candle) returns before
      and result.walk_with(hall, candle) returns after {
    after.burned <= before.burned
  }

  drawn = @walk_with(hall, candle)
  for tolerance in tolerances {
    stroke = simplified(@before(first, hall), @marks[first..], tolerance)
    straighter = Draft { ..self, marks: @marks[..first] + stroke }
    walk = straighter.walk_with(hall, candle)
    if walk.burned <= drawn.burned and keeps_every_glint(drawn, walk) { return straighter }
  }

  self
}

fn keeps_every_glint(before: Walk, after: Walk) -> Bool {
  before.glints.size.all_below(i => before.glints[i] is none or after.glints[i] is not none)
}

// Douglas and Peucker's method: keep the mark that strays furthest, and do the same on each side.
fn simplified(start: Point, marks: [Point], tolerance: F64) -> List<Point> {
  end = marks.last() else return []
  strays =
    marks.map(mark => vector.distance_to_line(vector.of(start), vector.of(end), vector.of(mark)))
  worst = strays.max() else 0.0
  if worst <= tolerance { return [end] }
  split = (strays.find(worst) else panic("the largest is one of them")) + 1
  simplified(start, marks[..split], tolerance)
    + simplified(marks[split - 1], marks[split..], tolerance)
}
