// What the choice of candle can change, and what it can't.
import ./bests { Bests }
import ./halls/levels { Level }
import ./planning/draft { Draft }
import ./planning/editor { Editor }
import ./rules/hall { Hall }

// The full candle cuts nothing off.
pub proof fn the_full_candle_gives_the_plain_walk(draft: Draft, hall: Hall) {
  claim if draft.walk_with(hall, :full) returns walk { walk == draft.walk(hall) }
}

pub proof fn nothing_glints_after_the_candle_has_burned_down(editor: Editor) {
  spec wax = editor.hall.wax_of(editor.candle)
  claim editor.walk.burned <= wax
  claim every glint in editor.walk.glints {
    if glint is some(footfall) { footfall.walked <= wax }
  }

  claim (editor.walk.ending == :burnt_out)
    == (editor.walk.ending != :complete and editor.walk.burned == wax)
}

// Bests and rivals are measured with the full candle, so this is what lets them share one length.
pub proof fn a_walk_has_one_length(editor: Editor) {
  spec full = editor.draft.walk(editor.hall)
  claim (editor.walk.ending == :complete)
    == (full.ending == :complete and full.burned <= editor.hall.wax_of(editor.candle))
  claim if editor.walk.ending == :complete { editor.walk.burned == full.burned }
}

// This is a function because a lemma can't edit. Nothing calls it.
pub fn a_complete_walk_counts_with_either_candle(
  take bests: Bests,
  level: Level,
  editor: Editor,
) -> ProofOnly<Bool> {
  require editor.hall == level.hall and editor.walk.ending == :complete
  claim result

  bests.note(level, editor.draft)
  proof_only(bests.best_in(level) is some(best) and best.length <= editor.walk.burned)
}
