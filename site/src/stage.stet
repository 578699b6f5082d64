// The canvas with the floor plan.
import browser
import ./halls/levels { levels }
import ./halls/wedge
import ./paint/floor
import ./paint/furniture
import ./paint/patches
import ./paint/light
import ./paint/brush { Pen, fit_to_screen, layer, pen_of }
import ./paint/viewport { Viewport, plan_center }
import ./vector

fn look_at_plan(pen: Pen) {
  viewport = Viewport { width: F64(pen.canvas.width), height: F64(pen.canvas.height) }
  pen.reset_transform()
  pen.translate(viewport.width / 2.0, viewport.height / 2.0)
  pen.rotate(viewport.angle())
  pen.scale(viewport.scale(), viewport.scale())
  pen.translate(-plan_center.x, -plan_center.y)
}

fn paint(canvas: HTMLCanvasElement) {
  _ = fit_to_screen(canvas)
  pen = pen_of(canvas)
  room = levels[0].hall.room
  candle = vector.of(room.door)
  look_at_plan(pen)
  floor.paint(pen, room)
  light.paint(pen, light.new_map(), room.columns, candle, 800.0)
  for patch in room.patches {
    patches.paint_wedge(pen, wedge.outline(room, patch, room.seats[0]))
    patches.paint_patch(pen, room, patch)
  }

  for column in room.columns { furniture.paint_column(pen, column, candle) }
  for seat in room.seats { furniture.paint_seat(pen, vector.of(seat)) }
  furniture.paint_visitor(pen, vector.of(room.seats[0]), candle)
  furniture.paint_bearer(pen, candle, 0.0)
  furniture.paint_flame(pen, candle, 1.0)
}

pub view Stage() {
  <canvas id="plan" role="img" aria-label="Floor plan" on.mount={paint(element)}></canvas>
}
