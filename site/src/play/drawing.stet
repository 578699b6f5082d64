// The player's own walk in the open hall. Each finished change is kept, and offered as a best.
import ./known_walk
import ./open_hall
import ./rivalry
import ../planning/draft { Draft }
import ../planning/editor { Editor }
import ../rules/hall { Candle }
import ../saving/kept
import ../saving/saved_bests
import ../vector { Vector }

pub var editor = as_it_was_left()

// The draft as the last finished change left it. Only a change is kept, or a tab that's merely
// showing a hall would save over what another tab has drawn there.
pub var settled = @editor.draft

tested claim @editor.hall == open_hall.level.hall
tested claim @editor.is_held() or @editor.draft == @settled

// While the rival is watched, the editor stays as it was left.
tested claim if rivalry.is_watching { rivalry.rival is not none and not @editor.is_held() }

// A complete walk has counted by the time that it's put down, so no later change can lose it.
tested claim if @editor.walk.ending == :complete and not @editor.is_held() {
  open_hall.best is some(best) and best.length <= @editor.walk.burned
}

fn as_it_was_left() -> Editor {
  Editor(open_hall.level.hall, kept: kept.walk_in(open_hall.level), candle: kept.candle())
}

pub fn load() {
  @editor = as_it_was_left()
  @settled = @editor.draft

  // Switching off in another hall may have completed this walk, or its best may not have been
  // saved.
  offer_as_best()
}

// Everything that can begin or finish a change to the draft goes through here.
fn edit_by(step: fn(edit Editor)) {
  if rivalry.is_watching { return }
  step(edit @editor)

  // Even a press may leave nothing held, since a change of seat takes effect at once.
  if not @editor.is_held() { settle() }
}

fn settle() {
  offer_as_best()
  if @editor.draft == @settled { return }
  @settled = @editor.draft
  kept.keep_walk(open_hall.level, @settled)
}

fn offer_as_best() {
  if @editor.walk.ending != :complete { return }
  saved_bests.offer(open_hall.level, @editor.draft, @editor.walk.burned)
}

pub fn press(place: Vector, reach: F64, drop_reach: F64 = 0.0) {
  edit_by(editor => editor.press(place, reach, dots: known_walk.dots, drop_reach: drop_reach))
}

pub fn drag(place: Vector, is_slip: Bool = false) { @editor.drag(place, is_slip: is_slip) }

pub fn drag_by_key(place: Vector) { @editor.drag_by_key(place) }

pub fn release() { edit_by(editor => editor.release()) }

pub fn put_down() { edit_by(editor => editor.put_down()) }

pub fn cancel() { @editor.cancel() }

pub fn undo() { edit_by(editor => editor.undo()) }

pub fn redo() { edit_by(editor => editor.redo()) }

pub fn start_over() {
  edit_by(editor => editor.replace(Draft { seat: editor.draft.seat }))
}

pub fn bring_back_best() {
  if open_hall.best is some(best) { edit_by(editor => editor.replace(best.draft)) }
}

// This is for game.stet, which ends a replay with it.
pub fn switch_candle() {
  // What's in hand is finished, and may count, with the candle that it was drawn by.
  put_down()
  other: Candle = if @editor.candle == :full { :short } else { :full }
  kept.keep_candle(other)
  edit_by(editor => editor.switch_to(other))
}
