// The bearer's way along the walk that's shown, with its replays and the bells that it sets off.
import ./drawing
import ./open_hall
import ./rivalry
import ./shown
import ../chimes
import ../halls/masonry
import ../planning/draft { Draft }
import ../procession { Pace, Procession }
import ../vector

pub var procession = at_the_end()

// The draft that's being replayed. Any change to the draft ends the replay.
var replayed: Draft? = none

// The ending that last had its sound. A walk that's given back has had it already.
var sounded = drawing.editor.walk.ending

tested claim @procession.shone_for.size == open_hall.level.hall.room.patches.size

// The bearer may still be on the way to the end of the walk.
pub live walked = @procession.walked(shown.walk)
pub live lit_count = shown.walk.lit_count(@walked)
pub live ending = if @walked == shown.walk.burned { shown.walk.ending } else { :unfinished }

fn at_the_door() -> Procession {
  room = open_hall.room
  inward = masonry.inward(masonry.nearest_wall(room.outline, room.door))
  Procession(room.patches.size, vector.angle(inward))
}

fn at_the_end() -> Procession {
  var arrived = at_the_door()
  _ = arrived.advance(drawing.editor.walk, 1.0, :instant)
  arrived
}

pub fn start_from_the_door() { @procession = at_the_door() }

// That's the end of the player's own walk, and no bell rings.
pub fn skip_to_the_end() {
  @procession = at_the_end()
  @sounded = drawing.editor.walk.ending
}

pub fn replay() {
  start_from_the_door()
  @replayed = drawing.editor.draft
}

pub fn end_replay() { @replayed = none }

pub fn advance(seconds: F64) {
  if @replayed != drawing.editor.draft or @ending == :complete { end_replay() }
  new_glints = @procession.advance(shown.walk, seconds, pace())
  chimes.ring_glints(@lit_count, new_glints)
}

fn pace() -> Pace {
  if drawing.editor.held_mark() is not none { return :instant }
  if rivalry.is_watching or @replayed is not none { :stately } else { :brisk }
}

task sound_the_ending {
  restart on @ending

  if @ending == @sounded { return }
  @sounded = @ending

  // While a mark is being moved, the ending can come and go many times a second.
  if drawing.editor.held_mark() is not none { return }
  if @ending == :complete { chimes.ring_complete() }
  if @ending == :burnt_out { chimes.ring_burnt_out() }
}
