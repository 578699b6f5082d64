import math { tau }
import ../halls/levels { levels }
import ../rules/fixtures { at, plain_hall }

const reach = 25.0

fn stroke(edit editor: Editor, points: [Point]) {
  editor.press(vector.of(points[0]), reach)
  for point in points[1..] { editor.drag(vector.of(point)) }
  editor.release()
}

fn clicked(points: [Point]) -> Editor {
  var editor = Editor(plain_hall())
  for point in points { stroke(edit editor, [point]) }

  editor
}

test "each click adds a leg, and Undo and Redo go a click at a time" {
  var editor = clicked([at(500, 400), at(500, 600)])
  expect editor.walk.burned == 3000
  editor.undo()
  expect editor.walk.burned == 1000
  editor.redo()
  expect editor.draft.marks == [at(500, 400), at(500, 600)] and not editor.can_redo()
}

test "a second click in the same place adds nothing, not even a step to undo" {
  var editor = clicked([at(500, 400), at(502, 401)])
  editor.undo()
  expect editor.draft.marks.is_empty() and not editor.can_undo()
}

test "a stroke is straightened, and is one step" {
  var editor = clicked([])
  stroke(edit editor, [at(400, 400), at(450, 405), at(500, 396), at(600, 400), at(600, 500)])
  expect editor.draft.marks == [at(600, 400), at(600, 500)]
  editor.undo()
  expect editor.draft.marks.is_empty()
}

test "dragging from the bearer draws on, and dragging an earlier mark moves it" {
  var editor = clicked([at(500, 300), at(600, 400)])
  stroke(edit editor, [at(601, 401), at(600, 600)])
  stroke(edit editor, [at(505, 305), at(450, 250)])
  expect editor.draft.marks == [at(450, 250), at(600, 400), at(600, 600)]
}

test "a click on an earlier mark walks back to it" {
  editor = clicked([at(500, 300), at(600, 400), at(500, 300)])
  expect editor.draft.marks == [at(500, 300), at(600, 400), at(500, 300)]
}

test "a mark that's dropped on its neighbor is removed" {
  var editor = clicked([at(500, 300), at(600, 400), at(600, 600)])
  stroke(edit editor, [at(600, 400), at(605, 595)])
  expect editor.draft.marks == [at(500, 300), at(600, 600)]
  stroke(edit editor, [at(500, 300), at(400, 405)])
  expect editor.draft.marks == [at(600, 600)]
}

type Gap = Int where 0 <= it <= 70

test "a dropped mark is removed within the hand's reach, or within 16 cm if that's more" (
  gap: Gap,
  drop_reach: Gap,
  is_put_down: Bool,
) {
  var editor = clicked([at(500, 300), at(600, 400), at(600, 600)])
  editor.press(vector.of(at(600, 400)), reach, drop_reach: F64(drop_reach))
  editor.drag(vector.of(at(500 - gap, 300)))
  if is_put_down { editor.put_down() } else { editor.release() }
  expect (editor.draft.marks.size == 2) == (gap <= 16 or gap <= drop_reach)
}

test "once the picture is complete, the walk can be reshaped but not made longer" {
  var editor = clicked([at(1000, 400), at(1000, 800), at(700, 400)])
  expect editor.draft.marks == [at(1000, 400)]
  stroke(edit editor, [at(1000, 400), at(1100, 500)])
  stroke(edit editor, [at(750, 450), at(700, 300)])
  expect editor.draft.marks == [at(700, 300), at(1100, 500)]
}

test "a stroke stops growing when the candle goes out" {
  var editor = clicked([])
  stroke(edit editor, [at(400, 800), at(400, 200), at(420, 800), at(600, 200), at(600, 800)])
  expect editor.walk.ending == :burnt_out and editor.draft.marks.size == 3
}

test "a press on an empty seat moves the visitor there, and keeps the walk" {
  editor = clicked([at(600, 400), at(300, 700), at(300, 700)])
  expect editor.draft == Draft { seat: 1, marks: [at(600, 400)] }
  expect editor.walk.lit_count(2000) == 1
}

test "Undo in the middle of a stroke takes back only that stroke" {
  var editor = clicked([at(500, 400)])
  editor.press(vector.xy(600.0, 600.0), reach)
  editor.undo()
  editor.drag(vector.xy(700.0, 700.0))
  editor.release()
  expect editor.draft.marks == [at(500, 400)] and editor.can_undo()
}

test "the short candle stops a stroke sooner, and switching back lets the walk go on" {
  var editor = clicked([])
  editor.switch_to(:short)
  stroke(edit editor, [at(400, 800), at(400, 200), at(420, 600), at(600, 200)])
  expect editor.walk.ending == :burnt_out and editor.walk.burned == 12_400
  editor.switch_to(:full)
  expect editor.draft.marks == [at(400, 800), at(400, 200), at(420, 600)]
  expect editor.can_walk_on() and editor.walk.burned == 14_005
  editor.undo()
  expect editor.draft.marks.is_empty() and not editor.can_undo()
}

const throne_room = levels[7].hall

// These are far from the Throne Room's seats, and use up its candle.
const back_and_forth: List<Point> = [at(1300, 880), at(300, 880), at(1300, 880), at(300, 880)]

// A place from 46 to 109 cm from the middle of a seat, and a reach from 5 to 260 cm.
data Clash { seat: Int where 0 <= it <= 2, turn: u8, gap: Int where 46 <= it < 110, reach: u8 }

fn Clash.place(self, outward: F64, sideways: F64 = 0.0) -> Vector {
  direction = vector.polar(tau * F64(@turn) / 256.0)
  vector.of(throne_room.room.seats[@seat])
    + direction * outward
    + direction.perpendicular() * sideways
}

fn Clash.point(self, sideways: F64 = 0.0) -> Point {
  vector.nearest_point(@place(F64(@gap), sideways))
}

fn Clash.target(self, editor: Editor) -> Target {
  editor.target(vector.of(@point()), 5.0 + F64(@reach))
}

fn in_the_throne_room(marks: [Point]) -> Editor {
  var editor = Editor(throne_room)
  editor.replace(Draft { marks })
  editor
}

test "a press right on the candle, a corner or the line is never a seat's" (clash: Clash) {
  expect clash.target(in_the_throne_room([clash.point()])) == :floor
  expect clash.target(in_the_throne_room([clash.point(), back_and_forth[0]])) == :mark(0)
  ended = in_the_throne_room([clash.point(-90.0), clash.point(90.0)] + back_and_forth)
  expect not ended.can_walk_on() and clash.target(ended) is :leg(_) | :mark(_)
}

type WithinSeat = Int where -25 <= it <= 25

test "a click inside a seat's circle is the seat's, whatever is beside it" (
  clash: Clash,
  miss: WithinSeat,
  shows_a_dot: Bool,
) {
  dots: List<Point> = if shows_a_dot { [clash.point()] } else { [] }
  for more in [0, 1, back_and_forth.size] {
    marks = [clash.point()] + back_and_forth[..more]
    var editor = in_the_throne_room(marks)
    editor.press(clash.place(F64(miss)), 5.0 + F64(clash.reach), dots: dots)
    editor.drag(clash.place(F64(miss), 10.0), is_slip: true)
    editor.release()
    expect editor.draft == Draft { seat: clash.seat, marks }
  }
}

test "a press may miss a seat by half its reach, unless it's nearer to the candle" {
  // The seat is at x = 520, and its circle has a radius of 26 cm.
  editor = in_the_throne_room([at(584, 520)])
  expect [469, 470, 551, 553].map(x => editor.target(vector.of(at(x, 520)), 48.0))
    == [:floor, :seat(1), :seat(1), :floor]
}

type Step =
  | press(Point)
  | press_mark(u8)
  | drag(Point)
  | release
  | cancel
  | undo
  | redo
  | sit(u8)
  | switch(Candle)

test "whatever the player does, the walk is the draft's, and Undo leads back to the door" (
  steps: List<Step>,
) {
  var editor = clicked([])
  for step in steps {
    match step {
      :press(point) => editor.press(vector.of(point), reach)
      :press_mark(n) => {
        point = editor.draft.before(n % (editor.draft.marks.size + 1), editor.hall)
        editor.press(vector.of(point), reach)
      }
      :drag(point) => editor.drag(vector.of(point))
      :release => editor.release()
      :cancel => editor.cancel()
      :undo => editor.undo()
      :redo => editor.redo()
      :sit(seat) => editor.replace(Draft { seat: seat % 3 })
      :switch(candle) => {
        editor.put_down()
        editor.switch_to(candle)
      }
    }

    full = editor.draft.walk(editor.hall)
    expect editor.walk == if editor.candle == :full { full } else { full.cut_off(12_400) }
    expect editor.walk.ending != :blocked
  }

  while editor.is_held() or editor.can_undo() { editor.undo() }
  expect editor.draft == Draft {}
}
