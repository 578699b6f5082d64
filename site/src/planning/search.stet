// Looks for a short walk. It isn't sure to find the shortest, and nothing here is trusted: a hall
// is only made once the rules have walked its route.
import math { tau }
import random { Rng }
import ./detour
import ./draft { Draft }
import ../halls/wedge
import ../rules/geometry { Point }
import ../rules/legs { open_legs, total_length }
import ../rules/patch { Patch }
import ../rules/room { Room }
import ../rules/walk { Route, follow }
import ../vector { Vector }

// A place to stand in one patch's wedge. A tour has a stop for every patch.
data Stop { patch: Size, place: Vector }

// Places to stand in a wedge. Most are near its edges, since that's where a short walk turns back.
pub fn standing_places(room: Room, patch: Patch, visitor: Point) -> List<Point> {
  half_angle = (F64(patch.spread) / 100.0).atan()
  var places = List<Point>()
  for side in [-0.9, 0.0, 0.9] {
    direction = vector.polar(wedge.mirror_angle(patch, visitor) + side * half_angle)
    for reach in 60..1700 by 30 {
      point = vector.nearest_point(vector.of(patch.at) + direction * F64(reach))
      if room.is_open(point, point) and patch.glints(point, visitor, room.columns) {
        places.push(point)
      }
    }
  }

  places
}

// It's none if some patch has no wedge to stand in. More rounds give a better chance of the best
// walk.
pub fn short_route(room: Room, seat: Size, rounds: Int, edit rng: Rng) -> Route? {
  wedges = room.patches.map(patch => standing_places(room, patch, room.seats[seat]).map(vector.of))
  if wedges.any(places => places.is_empty()) { return none }
  tour = short_tour(vector.of(room.door), wedges, rounds, edit rng)
  marks = tour.map(stop => vector.nearest_point(stop.place))
  tightened(room, Draft { seat, marks }).route(room)
}

// Each round takes a few stops out, and puts them back where they cost least. Columns are ignored
// here, since going around one adds little.
fn short_tour(door: Vector, wedges: [List<Vector>], rounds: Int, edit rng: Rng) -> List<Stop> {
  var best = with_missing_stops(door, [], wedges, edit rng)
  var current = best
  for round in 0..rounds {
    kept = current.filter(_ => rng.chance(0.6))
    tour = with_missing_stops(door, kept, wedges, edit rng)

    // Early on, a slightly worse tour is taken too, as a way out of a dead end.
    patience = 1.0 + 0.06 * F64(rounds - round) / F64(rounds)
    if length_of(door, tour) < length_of(door, best) { best = tour }
    if length_of(door, tour) < patience * length_of(door, best) { current = tour }
  }

  best
}

fn length_of(door: Vector, tour: [Stop]) -> F64 {
  var length = 0.0
  for i, stop in tour {
    length += vector.distance(place_before(door, tour, i), stop.place)
  }

  length
}

fn place_before(door: Vector, tour: [Stop], index: Int) -> Vector {
  if index == 0 { door } else { tour[index - 1].place }
}

fn with_missing_stops(
  door: Vector,
  kept: [Stop],
  wedges: [List<Vector>],
  edit rng: Rng,
) -> List<Stop> {
  var tour: List<Stop> = kept
  var patches = List.filled_by(wedges.size, patch => patch)
  rng.shuffle(edit patches)
  for patch in patches {
    if tour.any(stop => stop.patch == patch) { continue }
    (index, place) = cheapest_visit(door, tour, wedges[patch])
    tour.insert(index, Stop { patch, place })
  }

  tour
}

// Where in the tour to visit a wedge, and at which of its places.
fn cheapest_visit(door: Vector, tour: [Stop], places: [Vector]) -> (Int, Vector) {
  var cheapest = (0, door), least_cost = F64.infinity()
  for index in 0..=tour.size {
    from = place_before(door, tour, index)
    next = tour.get(index)?.place
    saved = next.map(to => vector.distance(from, to)) else 0.0
    for place in places {
      onward = next.map(to => vector.distance(place, to)) else 0.0
      cost = vector.distance(from, place) + onward - saved
      if cost < least_cost { (cheapest, least_cost) = ((index, place), cost) }
    }
  }

  cheapest
}

fn drawn_length(room: Room, draft: Draft) -> Int {
  total_length(open_legs(room, draft.route(room).corners))
}

fn is_complete(room: Room, draft: Draft) -> Bool {
  follow(room, draft.route(room), Size.largest()).ending == :complete
}

// Removes and nudges marks, by smaller and smaller steps, for as long as that shortens the walk.
fn tightened(room: Room, draft: Draft) -> Draft {
  var best = draft
  for step in [24.0, 10.0, 4.0, 1.5] {
    while shorter_by_a_change(room, best, step) is some(shorter) { best = shorter }
  }

  best
}

fn shorter_by_a_change(room: Room, draft: Draft, step: F64) -> Draft? {
  length = drawn_length(room, draft)
  changes(room, draft, step).first_where(changed => {
    (drawn_length(room, changed), changed.marks.size) < (length, draft.marks.size)
      and is_complete(room, changed)
  })
}

fn changes(room: Room, draft: Draft, step: F64) -> List<Draft> {
  var changed = List.filled_by(draft.marks.size, mark => draft.without(mark))
  for mark, point in draft.marks {
    for turn in 0..12 {
      place = vector.of(point) + vector.polar(tau * F64(turn) / 12.0, step)
      changed.push(draft.with_mark_at(mark, detour.footing(room, place)))
    }
  }

  changed
}
