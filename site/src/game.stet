// The state of play, and the things that a player can do to it.
import ./chimes
import ./halls/levels { Level, levels }
import ./halls/masonry
import ./halls/nightly
import ./halls/wedge
import ./links { Address, Fault, HallNumber }
import ./nights
import ./planning/draft { Draft }
import ./planning/editor { Editor }
import ./procession { Pace, Procession }
import ./rival { Rival }
import ./rules/geometry { Point }
import ./rules/hall { Candle }
import ./rules/room { Room }
import ./saving/kept
import ./saving/saved_bests
import ./vector { Vector }

pub var address = Address.hall(1)
pub var level = levels[0]
pub var editor = as_it_was_left(levels[0])
pub var procession = at_the_end(@editor)
pub var rival = kept.rival_in(levels[0])

// These five are only ever replaced together.
tested claim @level.title == match @address {
  :hall(number) => levels[number - 1].title
  :night(date) => nightly.title(date)
}

tested claim @editor.hall == @level.hall
tested claim if @rival is some(rival) { rival.hall == @level.hall }
tested claim @procession.shone_for.size == @level.hall.room.patches.size

pub live is_tonight = @address == :night(nights.today)

// While the rival is watched, the editor stays as it was left.
pub var is_watching = false
pub var times_watched = 0
live watched = if @is_watching { @rival } else { none }

tested claim if @is_watching { @rival is not none and not @editor.is_held() }

pub var wants_known_walk = false
pub live shows_known_walk = @wants_known_walk and not @is_watching
pub live dots: List<Point> = if @shows_known_walk { @level.hall.known_route.corners } else { [] }

// The draft that's being replayed. Any change to the draft ends the replay.
var replayed: Draft? = none

// The draft as the last finished change left it. Only a change is kept, or a tab that's merely
// showing a hall would save over what another tab has drawn there.
pub var settled = @editor.draft

tested claim @editor.is_held() or @editor.draft == @settled

// The ending that last had its sound. A walk that's given back has had it already.
var sounded = @editor.walk.ending

pub live best = saved_bests.best_in(@level)

// A complete walk has counted by the time that it's put down, so no later change can lose it.
tested claim if @editor.walk.ending == :complete and not @editor.is_held() {
  @best is some(best) and best.length <= @editor.walk.burned
}

pub live room = @level.hall.room
pub live shown_walk = @watched?.walk else @editor.walk
pub live wax = @level.hall.wax_of(if @is_watching { :full } else { @editor.candle })
pub live visitor = @room.seats[@watched?.draft.seat else @editor.draft.seat]
pub live wedges = @room.patches.map(patch => wedge.outline(@room, patch, @visitor))
pub live hidden_count = @wedges.count(outline => outline.is_empty())

// These follow the bearer, who may still be on the way to the end of the walk.
pub live walked = @procession.walked(@shown_walk)
pub live lit_count = @shown_walk.lit_count(@walked)
pub live ending = if @walked == @shown_walk.burned { @shown_walk.ending } else { :unfinished }

fn at_the_door(room: Room) -> Procession {
  inward = masonry.inward(masonry.nearest_wall(room.outline, room.door))
  Procession(room.patches.size, vector.angle(inward))
}

fn as_it_was_left(opened: Level) -> Editor {
  Editor(opened.hall, kept: kept.walk_in(opened), candle: kept.candle())
}

fn at_the_end(shown: Editor) -> Procession {
  var arrived = at_the_door(shown.hall.room)
  _ = arrived.advance(shown.walk, 1.0, :instant)
  arrived
}

pub fn enter(next: Address) {
  if next == @address { return }

  // The picture may be complete before the pointer has lifted.
  put_down()
  start_in(next)
}

// Opens a hall as it's kept. Whatever the page was showing is dropped, and not put down.
pub fn start_in(next: Address) {
  @address = next
  @level = match next {
    :hall(number) => levels[number - 1]
    :night(date) => nights.level(date)
  }

  @editor = as_it_was_left(@level)
  @rival = kept.rival_in(@level)
  @settled = @editor.draft
  @wants_known_walk = false
  show_own_walk()

  // Switching off in another hall may have completed this walk, or its best may not have been
  // saved.
  offer_as_best()
}

fn show_own_walk() {
  @is_watching = false
  @procession = at_the_end(@editor)
  @sounded = @editor.walk.ending
}

pub fn receive_rival(draft: Draft) fails Fault {
  claim never uses Storage.set except [kept.keep_rival]

  received = Rival.of(@level.hall, draft)
  stop_watching()
  kept.keep_rival(@level, received)
  @rival = received
}

pub fn watch_rival() {
  if @rival is none { return }
  if @editor.is_held() { put_down() }
  @is_watching = true
  @procession = at_the_door(@room)
  @times_watched += 1
}

pub fn stop_watching() {
  claim never uses Storage.set

  if @is_watching { show_own_walk() }
}

pub fn dismiss_rival() {
  claim never uses Storage.set except [kept.forget_rival]

  stop_watching()
  if @rival.take() is some(dismissed) { kept.forget_rival(@level, dismissed) }
}

// A player who comes back starts in the first hall that they haven't finished.
pub fn first_unfinished() -> Address {
  :hall((levels.find_where(it => saved_bests.flames_in(it) == 0) else 0) + 1)
}

pub fn advance(seconds: F64) {
  if @replayed != @editor.draft or @ending == :complete { @replayed = none }
  new_glints = @procession.advance(@shown_walk, seconds, pace())
  chimes.ring_glints(@lit_count, new_glints)
}

task sound_the_ending {
  restart on @ending

  if @ending == @sounded { return }
  @sounded = @ending

  // While a mark is being moved, the ending can come and go many times a second.
  if @editor.held_mark() is not none { return }
  if @ending == :complete { chimes.ring_complete() }
  if @ending == :burnt_out { chimes.ring_burnt_out() }
}

fn pace() -> Pace {
  if @editor.held_mark() is not none { return :instant }
  if @is_watching or @replayed is not none { :stately } else { :brisk }
}

pub fn replay() {
  @procession = at_the_door(@room)
  @replayed = @editor.draft
}

pub fn toggle_known_walk() {
  if @is_watching { return }
  @wants_known_walk = not @wants_known_walk
}

// Everything that can begin or finish a change to the draft goes through here.
fn play(step: fn(edit Editor)) {
  if @is_watching { return }
  step(edit @editor)

  // Even a press may leave nothing held, since a change of seat takes effect at once.
  if not @editor.is_held() { settle() }
}

pub fn press(place: Vector, reach: F64, drop_reach: F64 = 0.0) {
  play(editor => editor.press(place, reach, dots: @dots, drop_reach: drop_reach))
}

pub fn drag(place: Vector, is_slip: Bool = false) { @editor.drag(place, is_slip: is_slip) }

pub fn drag_by_key(place: Vector) { @editor.drag_by_key(place) }

pub fn release() { play(editor => editor.release()) }

pub fn put_down() { play(editor => editor.put_down()) }

pub fn switch_candle() {
  if @is_watching { return }

  // What's in hand is finished, and may count, with the candle that it was drawn by.
  put_down()
  other: Candle = if @editor.candle == :full { :short } else { :full }
  kept.keep_candle(other)
  play(editor => editor.switch_to(other))
  @replayed = none
}

fn settle() {
  offer_as_best()
  if @editor.draft == @settled { return }
  @settled = @editor.draft
  kept.keep_walk(@level, @settled)
}

fn offer_as_best() {
  if @editor.walk.ending != :complete { return }
  saved_bests.offer(@level, @editor.draft, @editor.walk.burned)
}

pub fn restore_best() {
  if @best is some(best) { play(editor => editor.replace(best.draft)) }
}

// The hall after this one, if there is one.
pub fn next_hall() -> Address? {
  :hall(number) = @address else return none
  :hall(try HallNumber.of(number + 1))
}

pub fn cancel() { @editor.cancel() }

pub fn undo() { play(editor => editor.undo()) }

pub fn redo() { play(editor => editor.redo()) }

pub fn start_over() {
  play(editor => editor.replace(Draft { seat: editor.draft.seat }))
}
