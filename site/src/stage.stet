// The canvas with the floor plan, and the pointer and the keys that draw on it.
import browser
import ./paint/brush { fit_to_screen, pen_of, shimmer_time }
import ./paint/viewport { Viewport }
import ./play/bearer
import ./play/drawing
import ./play/known_walk
import ./play/open_hall
import ./play/rivalry
import ./scene { Aim }
import ./vector { Vector, xy }

// How many pixels a press may miss by.
const mouse_reach = 13.0
const finger_reach = 22.0

// How many pixels a finger may miss by when it drops a corner on its neighbor.
const finger_drop_reach = 10.0

// A press may slip by 3 pixels before it lifts. The rest allows for the browser's rounding.
const greatest_slip = 3.05

// These are in centimeters: how far an arrow key moves the cursor, without Shift and with it.
const key_step = 20.0
const fine_key_step = 4.0
const key_reach = 15.0

// Where the player is pointing on the plan, and how many centimeters a press there may miss by.
data Cursor { place: Vector, reach: F64 }

var cursor: Cursor? = none

// Only the pointer that began a gesture can go on with it, so a second finger does nothing.
var pointer_id: Int? = none

// This is measured on the window, since the plan can move under a pointer that's held still.
var pressed_pixel = xy(0.0, 0.0)

live aim = if @cursor is some(cursor) and not drawing.editor.is_held() and not rivalry.is_watching {
  aim_of(cursor)
} else {
  none
}

fn aim_of(cursor: Cursor) -> Aim {
  target = drawing.editor.target(cursor.place, cursor.reach, dots: known_walk.dots)
  if target == :floor
      and drawing.editor.dot_near(cursor.place, cursor.reach, known_walk.dots) is some(dot) {
    return Aim { place: vector.of(dot), target }
  }

  Aim { place: cursor.place, target }
}

fn pixel_of(event: PointerEvent) -> Vector { xy(event.client_x, event.client_y) }

fn painted_viewport() -> Viewport {
  canvas = document.element("canvas#plan")
  Viewport(canvas.width, canvas.height)
}

fn viewport_of(event: PointerEvent) -> Viewport {
  painted_viewport().shown_at(event.width, event.height)
}

fn cursor_of(event: PointerEvent) -> Cursor {
  viewport = viewport_of(event)
  reach = if event.touch { finger_reach } else { mouse_reach }
  Cursor { place: viewport.plan_place(xy(event.x, event.y)), reach: reach / viewport.scale() }
}

fn press(event: PointerEvent) {
  if event.button != 0 { return }

  // A mark that was picked up by the keys is put down first.
  if @pointer_id is none { drawing.put_down() }
  if drawing.editor.is_held() { return }
  @pointer_id = event.id
  @pressed_pixel = pixel_of(event)
  drop_reach = if event.touch { finger_drop_reach / viewport_of(event).scale() } else { 0.0 }
  drawing.press(cursor_of(event).place, cursor_of(event).reach, drop_reach: drop_reach)
}

fn move(event: PointerEvent) {
  @cursor = if event.touch { none } else { cursor_of(event) }
  if @pointer_id != event.id { return }
  is_slip = vector.distance(@pressed_pixel, pixel_of(event)) <= greatest_slip
  drawing.drag(cursor_of(event).place, is_slip: is_slip)
}

fn release(event: PointerEvent) {
  if @pointer_id != event.id { return }
  @pointer_id = none
  drawing.release()
}

fn cancel(event: PointerEvent) {
  if @pointer_id != event.id { return }
  @pointer_id = none
  drawing.cancel()
}

table arrow(key: Str) -> Vector? {
  "ArrowLeft"  => xy(-1.0, 0.0)
  "ArrowRight" => xy(1.0, 0.0)
  "ArrowUp"    => xy(0.0, -1.0)
  "ArrowDown"  => xy(0.0, 1.0)
  else         => none
}

fn use_key(event: KeyEvent) {
  if @pointer_id is not none or event.ctrl or event.meta or event.alt { return }
  if arrow(event.key) is some(direction) {
    event.prevent_default()
    nudge(direction * (if event.shift { fine_key_step } else { key_step }))
  } else if event.key is "Enter" | " " {
    event.prevent_default()
    if not event.repeat { click_by_key() }
  }
}

// The keys go on from the ring, whichever hand put it there, or else from the end of the walk.
fn key_cursor() -> Cursor {
  @cursor else Cursor {
    place: vector.of(drawing.editor.draft.tip(open_hall.level.hall)),
    reach: key_reach,
  }
}

fn nudge(step: Vector) {
  place =
    vector.of(vector.nearest_point(key_cursor().place + painted_viewport().plan_direction(step)))
  @cursor = Cursor { place, reach: key_reach }
  drawing.drag_by_key(place)
}

// This is a whole click, except on a mark, which stays in hand until the key is pressed again.
fn click_by_key() {
  if drawing.editor.is_held() { return drawing.release() }
  drawing.press(key_cursor().place, key_cursor().reach)
  if drawing.editor.held_mark() is none { drawing.release() }
}

fn lose_focus() {
  @cursor = none
  if @pointer_id is none and drawing.editor.is_held() { drawing.put_down() }
}

pub fn forget_the_pointer() { (@cursor, @pointer_id) = (none, none) }

fn animate(canvas: HTMLCanvasElement) {
  pen = pen_of(canvas)
  forget_the_pointer()
  _ = fit_to_screen(canvas)
  var layers = scene.new_layers(canvas)
  var last_frame = await Window.next_frame()
  loop {
    now = await Window.next_frame()

    // A hidden tab gets no frames, so a long gap counts as a short one.
    bearer.advance(min(now - last_frame, 250.0) / 1000.0)
    last_frame = now
    if fit_to_screen(canvas) { layers = scene.new_layers(canvas) }
    scene.paint(pen, edit layers, @aim, shimmer_time(now))
  }
}

pub view Stage() {
  <canvas
    id="plan"
    role="application"
    tabindex="0"
    aria-label="Floor plan. The arrow keys aim, and Enter walks there."
    class.can-grab={@aim?.target is some(:mark(_) | :leg(_) | :seat(_))}
    on.pointerdown={press(event)}
    on.pointermove={move(event)}
    on.pointerup={release(event)}
    on.pointercancel={cancel(event)}
    on.pointerleave={@cursor = none}
    on.keydown={use_key(event)}
    on.blur={lose_focus()}
    on.mount={await animate(element)}
  ></canvas>
}
