// What was wrong with the link that opened the page. The line says so until the player goes on.
import ../game
import ../links { Fault }

pub var fault: Fault? = none

// The player has gone on once any of these changes.
live choices =
  (game.address, game.settled, game.editor.candle, game.wants_known_walk, game.times_watched)

// This takes the place of any earlier link's fault.
pub action report(found: Fault?) {
  restart if running

  @fault = found
  if found is none { return }
  at_first = copy @choices
  await until @choices != at_first
  @fault = none
}
