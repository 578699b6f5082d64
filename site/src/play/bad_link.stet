// What was wrong with the link that opened the page. The line says so until the player goes on.
import ./drawing
import ./known_walk
import ./open_hall
import ./rivalry
import ../links { Fault }

pub var fault: Fault? = none

// The player has gone on once any of these changes.
live choices = (
  open_hall.address,
  drawing.settled,
  drawing.editor.candle,
  known_walk.is_wanted,
  rivalry.times_watched,
)

// This takes the place of any earlier link's fault.
pub action report(found: Fault?) {
  restart if running

  @fault = found
  if found is none { return }
  at_first = copy @choices
  await until @choices != at_first
  @fault = none
}
