// Why an unsteady hand does no harm.
import ./editor { Editor }
import ../rules/geometry { Point }
import ../vector { Vector }

// Wherever a press lands, and however it slips, it leaves just what a still one does: the same
// walk, and the same steps to undo. This is a function because a lemma can't edit. Nothing calls
// it.
pub fn a_slipping_press_is_a_still_one(
  take editor: Editor,
  place: Vector,
  slips: [Vector],
  reach: F64,
  dots: [Point],
) -> ProofOnly<Bool> {
  require not editor.is_held()
  claim result

  editor.press(place, reach, dots: dots)
  var still = copy editor
  for slip in slips {
    invariant identical(editor, still)

    editor.drag(slip, is_slip: true)
  }

  editor.release()
  still.release()
  proof_only(identical(editor, still))
}
