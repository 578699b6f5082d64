// The canvas with the floor plan, and the pointer on it.
import browser
import ./game
import ./paint/brush { fit_to_screen, pen_of }
import ./paint/viewport { Viewport }
import ./scene { Aim }
import ./vector { Vector, xy }

// How many pixels a press may miss by.
const mouse_reach = 13.0
const finger_reach = 22.0

// Where the player is pointing on the plan, and how many centimeters a press there may miss by.
data Cursor { place: Vector, reach: F64 }

var cursor: Cursor? = none

// Only the pointer that began a gesture can go on with it, so a second finger does nothing.
var pointer_id: Int? = none

live aim = if @cursor is some(cursor) and not game.editor.is_held() {
  Aim { place: cursor.place, target: game.editor.target(cursor.place, cursor.reach) }
} else {
  none
}

fn cursor_of(event: PointerEvent) -> Cursor {
  viewport = Viewport { width: event.width, height: event.height }
  reach = if event.touch { finger_reach } else { mouse_reach }
  Cursor { place: viewport.plan_place(xy(event.x, event.y)), reach: reach / viewport.scale() }
}

fn press(event: PointerEvent) {
  if event.button != 0 or game.editor.is_held() { return }
  @pointer_id = event.id
  game.press(cursor_of(event).place, cursor_of(event).reach)
}

fn move(event: PointerEvent) {
  @cursor = if event.touch { none } else { cursor_of(event) }
  if @pointer_id == event.id { game.drag(cursor_of(event).place) }
}

fn release(event: PointerEvent) {
  if @pointer_id != event.id { return }
  @pointer_id = none
  game.release()
}

fn cancel(event: PointerEvent) {
  if @pointer_id != event.id { return }
  @pointer_id = none
  game.cancel()
}

fn animate(canvas: HTMLCanvasElement) {
  pen = pen_of(canvas)
  _ = fit_to_screen(canvas)
  var layers = scene.new_layers(canvas)
  var last_frame = await Window.next_frame()
  loop {
    now = await Window.next_frame()

    // A hidden tab gets no frames, so a long gap counts as a short one.
    game.advance(min(now - last_frame, 250.0) / 1000.0)
    last_frame = now
    if fit_to_screen(canvas) { layers = scene.new_layers(canvas) }
    scene.paint(pen, layers, @aim, now / 1000.0)
  }
}

pub view Stage() {
  <canvas
    id="plan"
    role="img"
    aria-label="Floor plan"
    class.can-grab={@aim?.target is some(:mark(_) | :leg(_) | :seat(_))}
    on.pointerdown={press(event)}
    on.pointermove={move(event)}
    on.pointerup={release(event)}
    on.pointercancel={cancel(event)}
    on.pointerleave={@cursor = none}
    on.mount={await animate(element)}
  ></canvas>
}
