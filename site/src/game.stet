// The moves that change several parts of the state of play at once. Each part has its own file in
// play/, along with the moves that change it alone.
import ./links { Address, Fault }
import ./planning/draft { Draft }
import ./play/bearer
import ./play/drawing
import ./play/known_walk
import ./play/open_hall
import ./play/rivalry
import ./rival { Rival }
import ./saving/kept

// A gesture that's in hand is kept, since the picture may be complete before the pointer has
// lifted. Nothing happens if that hall is open already.
pub fn put_down_and_open(address: Address) {
  if address == open_hall.address { return }
  drawing.put_down()
  drop_and_open(address)
}

// Opens a hall just as it's kept, even the one that's open. A gesture that's in hand is lost.
pub fn drop_and_open(address: Address) {
  open_hall.load(address)
  rivalry.load()
  drawing.load()
  known_walk.hide()
  bearer.skip_to_the_end()
}

pub fn switch_candle() {
  if rivalry.is_watching { return }
  drawing.switch_candle()
  bearer.end_replay()
}

pub fn receive_rival(draft: Draft) fails Fault {
  claim never uses Storage.set except [kept.keep_rival]

  received = Rival.of(open_hall.level.hall, draft)
  stop_watching()
  rivalry.keep(received)
}

pub fn watch_rival() {
  if rivalry.rival is none { return }
  if drawing.editor.is_held() { drawing.put_down() }
  rivalry.start_watching()
  bearer.start_from_the_door()
}

pub fn stop_watching() {
  claim never uses Storage.set

  if not rivalry.is_watching { return }
  rivalry.stop_watching()
  bearer.skip_to_the_end()
}

pub fn dismiss_rival() {
  claim never uses Storage.set except [kept.forget_rival]

  stop_watching()
  rivalry.forget()
}
