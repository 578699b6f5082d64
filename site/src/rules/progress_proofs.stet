// What the player sees while the bearer is on the way, proved against the rules themselves.
import ./room { Room }
import ./walk { Route, Walk, follow }

// A patch shows as lit just when it has glinted at a footfall that the bearer has reached.
pub proof fn a_patch_is_lit_once_it_has_glinted(
  room: Room,
  route: Route,
  wax: Size,
  patch: Size,
  walked: Int,
) {
  require route.seat < room.seats.size, patch < room.patches.size
  claim if follow(room, route, wax) returns walk {
    walk.is_lit(patch, walked) == any footfall in walk.footfalls {
      footfall.walked <= walked
        and room.patches[patch].glints(footfall.at, room.seats[route.seat], room.columns)
    }
  }
}

// At the moment that a patch lights, the bearer is shown at the very place where it glints.
pub proof fn the_bearer_is_at_each_glint(walk: Walk) {
  claim every glint in walk.glints {
    if glint is some(footfall) { walk.place(footfall.walked) == footfall.at }
  }
}

// The bearer is shown at a footfall that's less than 2 cm of walking behind, and never ahead.
pub proof fn the_bearer_keeps_up(room: Room, route: Route, wax: Size, walked: Size) {
  require route.seat < room.seats.size
  claim if follow(room, route, wax) returns walk and walked <= walk.burned {
    any footfall in walk.footfalls {
      walk.place(walked) == footfall.at and 0 <= walked - footfall.walked < 20
    }
  }
}

pub proof fn the_count_never_falls(walk: Walk, earlier: Int, later: Int) {
  require earlier <= later
  claim walk.lit_count(earlier) <= walk.lit_count(later)
}
