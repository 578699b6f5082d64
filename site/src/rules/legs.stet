// Turns the corners that the player drew into the places where the candle is held.
import ./geometry { Point }
import ./room { Room }

// The candle is tried against the patches at least this often, in millimeters.
pub const stride = 20

// A straight part of a walk. `start` is how many millimeters come before it.
pub data Leg { from: Point, to: Point, start: Size }

pub fn Leg.length(self) -> Size { @from.millimeters_to(@to) }

pub fn Leg.end(self) -> Int { @start + @length() }

// Where the candle is when the whole walk has covered this many millimeters.
pub fn Leg.place(self, walked: Int) -> Point {
  require @start < walked <= @end()

  // It's the point that far along the leg, to the nearest centimeter each way.
  spec length = @from.millimeters_to(@to)
  spec part = walked - @start
  claim 2 * ((result.x - @from.x) * length - (@to.x - @from.x) * part).abs() <= length
  claim 2 * ((result.y - @from.y) * length - (@to.y - @from.y) * part).abs() <= length
  claim if part == length { result == @to }

  @from.toward(@to, walked - @start, @length())
}

pub fn total_length(legs: [Leg]) -> Int { legs.last()?.end() else 0 }

// Whether each leg starts where the one before it ended, both on the floor and in distance.
pub spec fn are_joined(legs: [Leg], door: Point) -> Bool {
  every i, leg in legs {
    if i == 0 {
      leg.from == door and leg.start == 0
    } else {
      leg.from == legs[i - 1].to and leg.start == legs[i - 1].end()
    }
  }
}

// The legs from the door through the corners, up to the first that something is in the way of.
pub fn open_legs(room: Room, corners: [Point]) -> List<Leg> {
  claim are_joined(result, room.door)
  claim total_length(result) == result.sum(leg => leg.from.millimeters_to(leg.to))
  claim result.size <= corners.size
  claim every i, leg in result { leg.to == corners[i] and room.is_open(leg.from, leg.to) }
  claim if result.size < corners.size {
    not room.is_open(result.last()?.to else room.door, corners[result.size])
  }

  var legs = List<Leg>()
  for corner in corners {
    from = legs.last()?.to else room.door
    if not room.is_open(from, corner) { break }
    legs.push(Leg { from, to: corner, start: total_length(legs) })
  }

  legs
}

// A place where the candle is held, and the millimeters walked to get there.
pub data Footfall { at: Point, walked: Int }

pub spec fn is_on(footfall: Footfall, leg: Leg) -> Bool {
  leg.start < footfall.walked <= leg.end() and footfall.at == leg.place(footfall.walked)
}

// Whether the footfalls go from the door along the legs, and never skip more than 2 cm.
pub spec fn do_follow(footfalls: [Footfall], legs: [Leg], door: Point) -> Bool {
  footfalls.first() == Footfall { at: door, walked: 0 } and every i in 1..footfalls.size {
    0 < footfalls[i].walked - footfalls[i - 1].walked <= 20
      and any leg in legs { is_on(footfalls[i], leg) }
  }
}

pub spec fn are_in_order(footfalls: [Footfall]) -> Bool {
  every later in 0..footfalls.size {
    every earlier in 0..later { footfalls[earlier].walked < footfalls[later].walked }
  }
}

// Whether the candle is held at every corner that the wax lasts to.
pub spec fn has_every_corner(footfalls: [Footfall], legs: [Leg], wax: Int) -> Bool {
  every leg in legs {
    if leg.end() <= wax { footfalls.has(Footfall { at: leg.to, walked: leg.end() }) }
  }
}

// The footfalls end where the legs do, or where the wax runs out. Every corner is among them, so
// a glint at the end of a walk isn't lost when the walk is made longer.
pub fn footfalls_along(legs: [Leg], door: Point, wax: Size) -> List<Footfall> {
  proved require are_joined(legs, door)
  claim do_follow(result, legs, door) and are_in_order(result)
  claim has_every_corner(result, legs, wax)
  claim result.last()?.walked == min(wax, total_length(legs))
  claim every footfall in result { 0 <= footfall.walked <= min(wax, total_length(legs)) }

  var footfalls: List<Footfall> = [Footfall { at: door, walked: 0 }]
  var walked = 0
  for i, leg in legs {
    invariant walked == min(wax, total_length(legs[..i]))

    // The corners so far are footfalls, and no later step takes one away.
    invariant has_every_corner(footfalls, legs[..i], wax)
    invariant if total_length(legs[..i]) <= wax {
      footfalls.last()?.at == (legs[..i].last()?.to else door)
    }

    invariant footfalls.last()?.walked == walked and do_follow(footfalls, legs, door)

    reach = min(leg.end(), wax)
    prove if leg.length() == 0 { leg.from == leg.to }
    while walked < reach {
      invariant if walked == leg.end() { footfalls.last()?.at == leg.to }
      invariant footfalls.last()?.walked == walked and do_follow(footfalls, legs, door)

      walked = min(walked + stride, reach)
      footfalls.push(Footfall { at: leg.place(walked), walked })
    }

    // If the wax lasts, a leg's last step lands on its corner, however short that step is.
    prove if leg.end() <= wax {
      footfalls.last() == Footfall { at: leg.to, walked: leg.end() }
    }
  }

  footfalls
}
