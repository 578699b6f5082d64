// The open hall's rival, and whether it's being watched. The functions are for game.stet, which
// keeps the drawing and the bearer in step with them.
import ./open_hall
import ../rival { Rival }
import ../saving/kept

pub var rival = kept.rival_in(open_hall.level)
pub var is_watching = false

// A press of Watch theirs counts even if the rival is being watched already.
pub var times_watched = 0

pub live watched = if @is_watching { @rival } else { none }

tested claim if @rival is some(rival) { rival.hall == open_hall.level.hall }

pub fn load() {
  @rival = kept.rival_in(open_hall.level)
  @is_watching = false
}

pub fn keep(received: Rival) {
  kept.keep_rival(open_hall.level, received)
  @rival = received
}

pub fn forget() {
  if @rival.take() is some(dismissed) { kept.forget_rival(open_hall.level, dismissed) }
}

pub fn start_watching() {
  @is_watching = true
  @times_watched += 1
}

pub fn stop_watching() { @is_watching = false }
