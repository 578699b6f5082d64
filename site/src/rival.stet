// A friend's walk to beat. It comes from a link or from storage, so it's walked before it's
// believed.
import ./links { Fault }
import ./planning/draft { Draft }
import ./rules/hall { Hall }
import ./rules/walk { Walk }

pub type Rival { pub readonly hall: Hall, pub readonly draft: Draft, pub readonly walk: Walk }
  // A rival always completes its hall, by the walk that the rules give for its corners.
  claim @draft.seat < @hall.room.seats.size
    and @draft.walk(@hall) returns _
    and @walk == @draft.walk(@hall)
    and @walk.ending == :complete

pub fn Rival.of(hall: Hall, draft: Draft) -> Rival fails Fault {
  claim succeeds == (draft.seat < hall.room.seats.size and draft.walk(hall).ending == :complete)
  claim if succeeds { result.hall == hall and result.draft == draft }

  if draft.seat >= hall.room.seats.size { fail Fault.no_such_seat }
  walk = draft.walk(hall)
  if walk.ending != :complete {
    fail Fault.incomplete(lit: walk.lit_count(walk.burned), patches: hall.room.patches.size)
  }

  Rival { hall, draft, walk }
}
