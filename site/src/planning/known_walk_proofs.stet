// Why clicking the dots of the known walk works, in any hall and with either candle.
import ./draft { Draft }
import ./editor { Editor }
import ./nearness { is_in_reach }
import ../rules/hall { Hall }
import ../vector { Vector }

// A walk that has followed the dots so far gets exactly the next one, from a press anywhere in its
// reach, however the press then slips. This is a function because a lemma can't edit. Nothing calls
// it.
pub fn a_click_adds_the_next_dot(
  take editor: Editor,
  place: Vector,
  slips: [Vector],
  reach: F64,
) -> ProofOnly<Bool> {
  claim result

  dots = copy editor.hall.known_route.corners
  spec before = editor
  spec next = before.draft.marks.size
  spec is_following = next < dots.size and before.draft.marks == dots[..next]
  spec is_aimed = is_following
    and before.is_free_at(place)
    and is_in_reach(dots[next], place, reach)
    and dots[next] != before.draft.tip(before.hall)

  prove if is_aimed { before.walk.legs.map(leg => leg.to) == dots[..next] }
  editor.press(place, reach, dots: dots)
  spec pressed = editor
  for slip in slips {
    invariant editor.clicked_draft() == pressed.clicked_draft()

    editor.drag(slip, is_slip: true)
  }

  editor.release()
  proof_only(
    if is_aimed {
      editor.draft.seat == before.draft.seat and editor.draft.marks == dots[..next + 1]
    }
  )
}

// With the ringed seat and all of the dots, the picture is complete, as short as the known walk.
pub proof fn all_the_dots_complete_the_picture(editor: Editor) {
  spec known = editor.hall.known_route

  require editor.draft == Draft { seat: known.seat, marks: known.corners }

  claim editor.walk.ending == :complete and editor.walk.burned == editor.hall.par
}
