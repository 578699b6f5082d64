// Paints the state of play on the floor plan, from the floor upward.
import browser
import ./paint/brush { Pen, flame, gold, layer, moonlight, rival_pink }
import ./paint/floor
import ./paint/furniture
import ./paint/light
import ./paint/patches
import ./paint/trail
import ./paint/viewport { Viewport }
import ./planning/detour
import ./planning/editor { Target }
import ./play/bearer
import ./play/drawing
import ./play/known_walk
import ./play/open_hall
import ./play/rivalry
import ./play/shown
import ./vector { Vector, plan_center }

const flash_seconds = 1.1

// Where the player is pointing, and what a press there would take hold of.
pub data Aim { place: Vector, target: Target }

// What's kept from frame to frame, for one hall on a canvas of one size. Lighting the floor is the
// slowest part of a frame, so `lit_for` has the place and the size of the flame that it was last
// done for.
pub type Layers { floor: Pen, light_map: Pen, lit_floor: Pen, lit_for: (Vector, F64)? = none }

pub fn new_layers(canvas: HTMLCanvasElement) -> Layers {
  pen = layer(canvas.width, canvas.height)
  look_at_plan(pen)
  floor.paint(pen, open_hall.room)
  Layers { floor: pen, light_map: light.new_map(), lit_floor: layer(canvas.width, canvas.height) }
}

fn look_at_plan(pen: Pen) {
  viewport = Viewport(pen.canvas.width, pen.canvas.height)
  pen.translate(viewport.width / 2.0, viewport.height / 2.0)
  pen.rotate(viewport.angle())
  pen.scale(viewport.scale(), viewport.scale())
  pen.translate(-plan_center.x, -plan_center.y)
}

fn candle() -> Vector { vector.of(shown.walk.place(bearer.walked)) }

// The flame sinks as the wax runs low, and is 0 once it's out.
fn flame_size() -> F64 {
  if bearer.ending == :burnt_out { return 0.0 }
  left = 1.0 - F64(bearer.walked) / F64(shown.wax)
  0.72 + 0.28 * left.sqrt()
}

fn flicker(time: F64) -> F64 {
  1.0 + 0.05 * (9.0 * time).sin() + 0.04 * (14.3 * time).sin() + 0.04 * (3.1 * time).sin()
}

pub fn paint(pen: Pen, edit layers: Layers, aim: Aim?, time: F64) {
  if layers.lit_for != (candle(), flame_size()) {
    light_the_floor(layers)
    layers.lit_for = (candle(), flame_size())
  }

  pen.reset()
  pen.draw_image(layers.lit_floor.canvas, 0, 0)
  look_at_plan(pen)
  paint_wedges(pen, aim)
  if known_walk.is_shown { trail.paint_known_walk(pen, open_hall.level.hall) }
  trail.paint_walk(
    pen,
    shown.walk,
    bearer.walked,
    if rivalry.is_watching { rival_pink } else { flame },
  )
  paint_furniture(pen, time)
  if not rivalry.is_watching { paint_marks(pen, aim) }
  furniture.paint_bearer(pen, candle(), bearer.procession.heading)
  paint_glints(pen)
  furniture.paint_flame(pen, candle(), flame_size() * flicker(time))
}

fn light_the_floor(layers: Layers) {
  pen = layers.lit_floor
  pen.reset()
  look_at_plan(pen)
  light.paint(pen, layers.light_map, open_hall.room.columns, candle(), 1.0 + 850.0 * flame_size())
  pen.reset_transform()

  // The first copy is tinted by the light, and the second cuts away all that's outside the walls.
  pen.global_composite_operation = :multiply
  pen.draw_image(layers.floor.canvas, 0, 0)
  pen.global_composite_operation = :destination_in
  pen.draw_image(layers.floor.canvas, 0, 0)
}

// A wedge is gold until its patch has glinted, and then fades to blue.
fn paint_wedges(pen: Pen, aim: Aim?) {
  aimed_at = if aim is some(it) and it.target == :floor {
    detour.footing(open_hall.room, it.place)
  } else {
    none
  }

  for i, patch in open_hall.room.patches {
    if bearer.procession.shone_for[i] is some(age) {
      patches.paint_wedge(pen, shown.wedges[i], moonlight, 0.3)
      patches.paint_wedge(pen, shown.wedges[i], gold, 2.0 * (1.0 - age / flash_seconds))
    } else {
      would_glint =
        aimed_at is some(point) and patch.glints(point, shown.visitor, open_hall.room.columns)
      patches.paint_wedge(pen, shown.wedges[i], gold, if would_glint { 1.7 } else { 1.0 })
    }
  }
}

fn paint_furniture(pen: Pen, time: F64) {
  for i, patch in open_hall.room.patches {
    if shown.wedges[i].is_empty() {
      patches.paint_hidden_patch(pen, open_hall.room, patch, vector.of(shown.visitor))
    } else if bearer.procession.shone_for[i] is none {
      patches.paint_dark_patch(pen, open_hall.room, patch)
    } else {
      patches.paint_lit_patch(pen, open_hall.room, patch, time)
    }
  }

  for column in open_hall.room.columns {
    furniture.paint_column(pen, column, candle(), flame_size())
  }

  for seat in open_hall.room.seats { furniture.paint_seat(pen, vector.of(seat)) }
  furniture.paint_visitor(pen, vector.of(shown.visitor), candle())
}

fn paint_marks(pen: Pen, aim: Aim?) {
  for i, mark in drawing.editor.draft.marks {
    // The marks of a stroke are too close together to be worth showing until it's straightened.
    if drawing.editor.is_in_stroke(i) { break }
    trail.paint_mark(pen, mark, drawing.editor.held_mark() == i or aim?.target == :mark(i))
  }

  some(Aim { place, target }) = aim else return
  match target {
    :floor => {
      (tip, next) =
        (drawing.editor.draft.tip(open_hall.level.hall), detour.footing(open_hall.room, place))
      trail.paint_next_leg(pen, [tip] + detour.way(open_hall.room.obstacles(), tip, next))
      trail.paint_ring(pen, vector.of(next), 9.0)
    }
    :seat(seat) => trail.paint_ring(pen, vector.of(open_hall.room.seats[seat]), 38.0)
    :leg(_) | :mark(_) | :nothing => trail.paint_ring(pen, place, 9.0)
  }
}

// A patch flashes when it's first caught, and goes on gleaming while the candle stays in its wedge.
fn paint_glints(pen: Pen) {
  visitor = vector.of(shown.visitor)
  here = shown.walk.place(bearer.walked)
  for i, patch in open_hall.room.patches {
    age = bearer.procession.shone_for[i] else continue
    glint = shown.walk.glints[i] else continue
    flash = 1.0 - age / flash_seconds
    if bearer.ending != :burnt_out and patch.glints(here, shown.visitor, open_hall.room.columns) {
      patches.paint_glint(pen, candle(), vector.of(patch.at), visitor, max(flash, 0.4))
    } else if flash > 0.0 {
      patches.paint_glint(pen, vector.of(glint.at), vector.of(patch.at), visitor, flash)
    }
  }
}
