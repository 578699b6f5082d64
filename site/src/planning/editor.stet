// What pressing, dragging and letting go do to a draft. Each gesture is one step for Undo.
import extra/undo
import ./detour
import ./dots { next_in_reach }
import ./draft { Draft }
import ./nearness { is_in_reach, is_nearest, nearest }
import ../rules/geometry { Point }
import ../rules/hall { Candle, Hall }
import ../rules/room { seat_radius }
import ../rules/walk { Walk }
import ../vector { Vector }

// These are in centimeters: the gap between the marks of a stroke, and how near to its neighbor a
// dropped mark is always removed.
const stroke_gap = 8.0
const merging_distance = 16.0

// What a press would take hold of. A leg is named by the mark that it leads to.
pub type Target = seat(Size) | mark(Size) | leg(Size) | floor | nothing

type Grip = drawing(first: Size) | moving(mark: Size)

// A press near a dot draws or drags as any other does, and one on a seat may drag a corner. If it
// turns out to be just a click, the draft in `if_clicked` takes the place of what it did.
type Gesture {
  grip: Grip,
  before: Draft,
  pressed_at: Vector,
  if_clicked: Draft?,
  drop_reach: F64,
  has_moved: Bool = false,
}
  claim if @has_moved { @if_clicked is none }

pub type Editor {
  pub readonly hall: Hall,
  pub readonly candle: Candle,
  pub readonly draft: Draft,
  pub readonly walk: Walk,
  history: undo.History<Draft> = undo.History<Draft>.new(),
  gesture: Gesture? = none,
}
  // Whatever the player does, the walk that's shown is the draft's.
  claim @draft.seat < @hall.room.seats.size
    and @draft.walk_with(@hall, @candle) returns _
    and @walk == @draft.walk_with(@hall, @candle)

// A kept draft for a seat that isn't here gives a fresh start.
pub fn Editor.new(hall: Hall, kept: Draft = Draft {}, candle: Candle = :full) -> Editor {
  claim result.hall == hall and result.candle == candle
  claim not result.can_undo() and not result.can_redo()
  claim result.draft == if kept.seat < hall.room.seats.size { kept } else { Draft {} }

  draft = if kept.seat < hall.room.seats.size { kept } else { Draft {} }
  Editor { hall, candle, draft, walk: draft.walk_with(hall, candle) }
}

fn Editor.show(edit self, take draft: Draft) {
  @walk = draft.walk_with(@hall, @candle)
  @draft = draft
}

pub fn Editor.is_held(self) -> Bool { @gesture is not none }

pub fn Editor.held_mark(self) -> Size? {
  if @gesture?.grip is some(:moving(mark)) { mark } else { none }
}

// Whether the mark belongs to a stroke that's still being drawn.
pub fn Editor.is_in_stroke(self, mark: Size) -> Bool {
  @gesture?.grip is some(:drawing(first)) and mark >= first
}

pub fn Editor.can_walk_on(self) -> Bool { @walk.ending == :unfinished }

// `reach` is how far a press may miss by. While the walk can go on, its last mark is the bearer,
// and dragging from there draws more of it. `dots` has the known walk's corners while it's shown.
pub fn Editor.target(self, place: Vector, reach: F64, dots: [Point] = []) -> Target {
  movable = if @can_walk_on() { max(@draft.marks.size - 1, 0) } else { @draft.marks.size }
  if nearest(@draft.marks, place, reach) is some(mark) and mark < movable { return :mark(mark) }

  // With a dot in reach, a seat only takes a press that's inside its own circle.
  seat_reach = if nearest(dots, place, reach) is none { reach / 2.0 } else { 0.0 }
  if nearest(@hall.room.seats, place, F64(seat_radius) + seat_reach) is some(seat)
      and not @is_for_the_walk(place, reach, @hall.room.seats[seat]) {
    return if seat == @draft.seat { :nothing } else { :seat(seat) }
  }

  if @can_walk_on() { return :floor }
  if @leg_near(place, reach) is some(mark) { :leg(mark) } else { :nothing }
}

// Whether a press has missed a seat's circle, and is nearer to the part of the walk that can be
// dragged: the bearer, or the line once the walk has ended.
fn Editor.is_for_the_walk(self, place: Vector, reach: F64, seat: Point) -> Bool {
  if is_in_reach(seat, place, F64(seat_radius)) { return false }
  within = min(reach, vector.distance(vector.of(seat), place))
  if @can_walk_on() { return is_in_reach(@draft.tip(@hall), place, within) }
  @leg_near(place, within) is not none
}

// The dot that a click here is meant for.
pub fn Editor.dot_near(self, place: Vector, reach: F64, dots: [Point]) -> Point? {
  claim (result is none) == every dot in dots { not is_in_reach(dot, place, reach) }

  // It's the earliest in reach that the walk doesn't turn at yet, or else the nearest.
  spec turns = @walk.legs.map(leg => leg.to)
  claim if result is some(dot) {
    match next_in_reach(dots, turns, place, reach) {
      some(index) => dot == dots[index]
      none => dots.has(dot) and is_nearest(dot, dots, place, reach)
    }
  }

  corners = @walk.legs.map(leg => leg.to)
  index = try (next_in_reach(dots, corners, place, reach) else nearest(dots, place, reach))
  dots[index]
}

fn Editor.leg_near(self, place: Vector, reach: F64) -> Size? {
  for mark, to in @draft.marks {
    from = @draft.before(mark, @hall)
    line = ([from] + detour.way(@hall.room.obstacles(), from, to)).map(vector.of)
    for i in 1..line.size {
      if vector.distance_to_line(line[i - 1], line[i], place) <= reach { return mark }
    }
  }

  none
}

// The draft that letting go would leave, while the press in hand is a click for a dot or a seat.
pub spec fn Editor.clicked_draft(self) -> Draft? { @gesture?.if_clicked }

// Whether the press in hand has become a drag.
pub spec fn Editor.is_dragging(self) -> Bool { @gesture?.has_moved == true }

// Whether a press here is free to add to the walk: no other is in hand, and it isn't on a seat.
pub spec fn Editor.is_free_at(self, place: Vector) -> Bool {
  not @is_held()
    and @walk.ending == :unfinished
    and every seat in @hall.room.seats { not is_in_reach(seat, place, 26.0) }
}

// `drop_reach` is how far this hand may miss by when it drops a mark on its neighbor.
pub fn Editor.press(
  edit self,
  place: Vector,
  reach: F64,
  dots: [Point] = [],
  drop_reach: F64 = 0.0,
) {
  spec before = old self
  claim @hall == before.hall
  claim if before.is_free_at(place)
      and before.dot_near(place, reach, dots) is some(dot)
      and dot != before.draft.tip(@hall) {
    @clicked_draft() is some(clicked)
      and clicked.seat == before.draft.seat
      and clicked.marks == before.draft.marks + [dot]
  }

  if @is_held() { return }
  if_clicked = @after_click(place, reach, dots)
  match @target(place, reach, dots: dots) {
    :seat(seat) => @replace(Draft { ..@draft, seat })
    :mark(mark) => @hold(:moving(mark), place, if_clicked, drop_reach)
    :leg(mark) => {
      @hold(:moving(mark), place, if_clicked, drop_reach)
      point = detour.footing(@hall.room, place)
      @show(Draft { ..@draft, marks: @draft.marks[..mark] + [point] + @draft.marks[mark..] })
    }
    :floor => {
      @hold(:drawing(@draft.marks.size), place, if_clicked, drop_reach)
      @walk_to(place)
    }
    :nothing => {}
  }
}

// It's none unless the press is on a seat, or is in reach of a dot that the walk can go on to.
fn Editor.after_click(self, place: Vector, reach: F64, dots: [Point]) -> Draft? {
  // A corner that's beside a seat can be dragged from inside its circle, but a click is the seat's.
  if nearest(@hall.room.seats, place, F64(seat_radius)) is some(seat) {
    return Draft { ..@draft, seat }
  }

  if not @can_walk_on() { return none }
  dot = try @dot_near(place, reach, dots)
  if dot == @draft.tip(@hall) { @draft } else { Draft { ..@draft, marks: @draft.marks + [dot] } }
}

fn Editor.hold(edit self, grip: Grip, place: Vector, if_clicked: Draft?, drop_reach: F64) {
  @gesture = Gesture { grip, before: @draft, pressed_at: place, if_clicked, drop_reach }
}

fn Editor.walk_to(edit self, place: Vector) {
  point = detour.footing(@hall.room, place)
  is_a_step = vector.distance(vector.of(@draft.tip(@hall)), vector.of(point)) >= stroke_gap
  if is_a_step and @can_walk_on() { @show(Draft { ..@draft, marks: @draft.marks + [point] }) }
}

// A slip is a move that ends so near the press that it's still a click.
pub fn Editor.drag(edit self, place: Vector, is_slip: Bool = false) {
  claim @hall == old @hall
  claim if is_slip { @clicked_draft() == old @clicked_draft() }
  claim if is_slip and not old @is_dragging() { identical(self, old self) }

  // A press that has gone further is a drag, even if it comes back.
  claim @is_dragging() == (old @is_dragging() or old @is_held() and not is_slip)

  gesture = copy @gesture else return
  if is_slip and not gesture.has_moved { return }
  @gesture = Gesture { ..gesture, if_clicked: none, has_moved: true }
  match gesture.grip {
    :drawing(_) => @walk_to(place)
    :moving(mark) => @show(@draft.with_mark_at(mark, detour.footing(@hall.room, place)))
  }
}

// The keys have no pixels to go by, so their slip is measured on the plan.
pub fn Editor.drag_by_key(edit self, place: Vector) {
  pressed_at = @gesture?.pressed_at else return
  @drag(place, is_slip: vector.distance(pressed_at, place) < stroke_gap / 2.0)
}

pub fn Editor.release(edit self) {
  claim @hall == old @hall and not @is_held()
  claim if old @clicked_draft() is some(clicked) { @draft == clicked }

  gesture = @gesture.take() else return
  match gesture.grip {
    _ if gesture.if_clicked is some(clicked) => @show(clicked)
    :drawing(first) => @show(@draft.straightened(@hall, first, candle: @candle))
    :moving(mark) if gesture.has_moved => @merge(mark, max(gesture.drop_reach, merging_distance))

    // This was a click on an earlier part of the walk, which is as good a place to go as any.
    :moving(_) => {
      @show(gesture.before)
      @walk_to(gesture.pressed_at)
    }
  }

  if @draft != gesture.before { @history.record(gesture.before) }
}

// Ends a gesture that the player has turned away from. What they drew or moved is kept, but a mark
// that was only picked up hasn't been clicked.
pub fn Editor.put_down(edit self) {
  if @held_mark() is not none and @gesture?.has_moved == false { @cancel() } else { @release() }
}

// Removes a mark that has been dropped on the one before it or the one after it.
fn Editor.merge(edit self, mark: Size, within: F64) {
  neighbors =
    [@draft.before(mark, @hall)] + @draft.marks[mark + 1..min(mark + 2, @draft.marks.size)]
  if nearest(neighbors, vector.of(@draft.marks[mark]), within) is none { return }
  @show(@draft.without(mark))
}

// Puts the draft back as it was before the press.
pub fn Editor.cancel(edit self) {
  if @gesture.take() is some(gesture) { @show(gesture.before) }
}

// Shows another draft, as a step that can be undone. It ignores one for a seat that isn't here.
pub fn Editor.replace(edit self, draft: Draft) {
  @cancel()
  if draft == @draft or draft.seat >= @hall.room.seats.size { return }
  @history.record(@draft)
  @show(draft)
}

pub fn Editor.switch_to(edit self, candle: Candle) {
  require not @is_held()

  // The seat, the corners, Undo and Redo stay as they were.
  claim identical(self, Editor { ..old self, candle, walk: @walk })

  @walk = @draft.walk_with(@hall, candle)
  @candle = candle
}

pub fn Editor.can_undo(self) -> Bool { @history.can_undo() }

pub fn Editor.can_redo(self) -> Bool { @history.can_redo() }

// In the middle of a gesture, this takes back just that gesture.
pub fn Editor.undo(edit self) {
  if @is_held() { return @cancel() }
  var draft = @draft
  @history.undo(edit draft)
  @show(draft)
}

pub fn Editor.redo(edit self) {
  @cancel()
  var draft = @draft
  @history.redo(edit draft)
  @show(draft)
}
