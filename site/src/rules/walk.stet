// What happens when the bearer follows a route: which patches glint, and how much wax it takes.
import ./geometry { Point }
import ./legs {
  Footfall, Leg, are_in_order, do_follow, footfalls_along, has_every_corner, open_legs,
  total_length,
}
import ./patch { Patch }
import ./room { Room }

// What the player decides: which of the room's seats the visitor takes, and where the bearer turns.
pub data Route { seat: Size = 0, corners: List<Point> = [] }

pub type Ending = unfinished | complete | burnt_out | blocked

// `glints` has a place for each patch, so none can count twice. It holds the footfall at which that
// patch first glinted. `burned` is in millimeters walked, as wax always is.
pub type Walk {
  pub readonly legs: List<Leg>,
  pub readonly footfalls: List<Footfall>,
  pub readonly glints: List<Footfall?>,
  pub readonly burned: Int,
  pub readonly ending: Ending,
}
  // The picture is complete just when every patch has glinted, and no glint comes after the end.
  claim (@ending == :complete) == @glints.all(glint => glint is not none)
  claim every glint in @glints {
    if glint is some(footfall) { footfall.walked <= @burned and @footfalls.has(footfall) }
  }
  // A complete walk ends at its last glint.
  claim if @ending == :complete and @glints.size > 0 {
    any glint in @glints { glint?.walked == @burned }
  }
  claim if @glints.is_empty() { @burned == 0 }
  // The footfalls are in order, and go from the start of the walk to its end.
  claim @footfalls.first()?.walked == 0 and are_in_order(@footfalls)
  claim @footfalls.last() is some(last) and 0 <= @burned <= last.walked

pub fn follow(room: Room, route: Route, wax: Size) -> Walk {
  require route.seat < room.seats.size
  claim result.legs == open_legs(room, route.corners)
  claim do_follow(result.footfalls, result.legs, room.door)
  claim has_every_corner(result.footfalls, result.legs, wax)
  claim result.footfalls.last()?.walked == min(wax, total_length(result.legs))

  // A patch counts if it glints at any footfall, and it counts at the first of those.
  claim result.glints.size == room.patches.size
  claim every i, patch in room.patches {
    is_first_glint(result.glints[i], patch, room, room.seats[route.seat], result.footfalls)
  }

  // The candle burns by the distance walked, until the last patch glints or the wax is gone.
  claim 0 <= result.burned <= wax
  claim if result.ending != :complete { result.burned == min(wax, total_length(result.legs)) }
  claim if result.ending == :complete and room.patches.size > 0 {
    any glint in result.glints { glint?.walked == result.burned }
  }

  claim (result.ending == :burnt_out) == (result.ending != :complete and result.burned == wax)

  // A walk that stops with wax to spare is blocked if something is in the way of some leg of the
  // route, and is otherwise unfinished.
  spec stops_early = result.ending != :complete and result.burned < wax
  claim (result.ending == :blocked) == (stops_early and not is_all_open(room, route.corners))
  claim (result.ending == :unfinished) == (stops_early and is_all_open(room, route.corners))
  claim if result.ending == :unfinished { result.legs.map(leg => leg.to) == route.corners }

  legs = open_legs(room, route.corners)
  footfalls = footfalls_along(legs, room.door, wax)
  glints = room.patches.map(patch => first_glint(patch, room, room.seats[route.seat], footfalls))
  if glints.all(glint => glint is not none) {
    return Walk { legs, footfalls, glints, burned: last_glint_at(glints), ending: :complete }
  }

  burned = min(wax, total_length(legs))
  ending: Ending = if burned == wax {
    :burnt_out
  } else if legs.size < route.corners.size {
    :blocked
  } else {
    :unfinished
  }

  Walk { legs, footfalls, glints, burned, ending }
}

// Whether the bearer could walk straight from the door to each corner in turn.
pub spec fn is_all_open(room: Room, corners: [Point]) -> Bool {
  every i, corner in corners {
    room.is_open(if i == 0 { room.door } else { corners[i - 1] }, corner)
  }
}

spec fn is_first_glint(
  glint: Footfall?,
  patch: Patch,
  room: Room,
  visitor: Point,
  footfalls: [Footfall],
) -> Bool {
  match glint {
    none => every footfall in footfalls { not patch.glints(footfall.at, visitor, room.columns) }
    some(first) => patch.glints(first.at, visitor, room.columns) and any i, footfall in footfalls {
      footfall == first
        and every j in 0..i { not patch.glints(footfalls[j].at, visitor, room.columns) }
    }
  }
}

fn first_glint(patch: Patch, room: Room, visitor: Point, footfalls: [Footfall]) -> Footfall? {
  claim is_first_glint(result, patch, room, visitor, footfalls)

  footfalls.first_where(footfall => patch.glints(footfall.at, visitor, room.columns))
}

fn last_glint_at(glints: [Footfall?]) -> Int {
  glints.map(glint => glint?.walked else 0).max() else 0
}

// What's left of this walk if the candle has only this much wax. Following the route again would
// add a footfall where that runs out, and a glint there would give the walk a second length.
pub fn Walk.cut_off(take self, wax: Size) -> Walk {
  claim result.legs == @legs and result.footfalls == @footfalls
  claim result.burned == min(@burned, wax) and result.glints.size == @glints.size
  claim every i, glint in @glints {
    result.glints[i] == if glint is some(it) and it.walked <= wax { glint } else { none }
  }

  claim (result.ending == :complete) == (@ending == :complete and @burned <= wax)
  claim result.ending
    == if result.ending != :complete and @burned >= wax { :burnt_out } else { @ending }

  if @burned < wax or @burned == wax and @ending == :complete { return self }
  glints = @glints.map(glint => if glint is some(it) and it.walked <= wax { glint } else { none })
  Walk { ..self, glints, burned: wax, ending: :burnt_out }
}

// Whether a patch has glinted by the time that the bearer has come this far.
pub fn Walk.is_lit(self, patch: Int, walked: Int) -> Bool {
  claim result
    == any footfall in @footfalls { footfall.walked <= walked and @glints[patch] == footfall }

  @glints[patch] is some(glint) and glint.walked <= walked
}

pub fn Walk.lit_count(self, walked: Int) -> Int {
  claim 0 <= result <= @glints.size
  claim result == range_list(0, @glints.size).count(patch => @is_lit(patch, walked))

  // The count is full just when the bearer has reached the end of a complete walk.
  claim if walked >= @burned or @glints.size > 0 {
    (result == @glints.size) == (@ending == :complete and walked >= @burned)
  }

  @glints.count(glint => glint is some(footfall) and footfall.walked <= walked)
}

// Where the bearer is after coming this far.
pub fn Walk.place(self, walked: Int) -> Point {
  // It's the last footfall that the bearer has reached, and the first if there's none.
  claim every i, footfall in @footfalls {
    is_reached = i == 0 or footfall.walked <= walked
    is_passed = @footfalls.get(i + 1) is some(next) and next.walked <= walked
    if is_reached and not is_passed { result == footfall.at }
  }

  passed = @footfalls.partition_point(footfall => footfall.walked <= walked)
  @footfalls[max(passed - 1, 0)].at
}
