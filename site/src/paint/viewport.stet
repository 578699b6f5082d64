// How the plan lies on a canvas. On one that's taller than it's wide, as a phone's is, the plan is
// turned a quarter so that it fills the screen, with its left side at the bottom.
import ../rules/geometry { plan_height, plan_width }
import ../vector { Vector, plan_center, xy }

pub type Viewport { pub readonly width: F64, pub readonly height: F64, is_turned: Bool }

// The size is that of the canvas's own pixels, which the plan is painted on.
pub fn Viewport.new(width: Int, height: Int) -> Viewport {
  Viewport { width: F64(width), height: F64(height), is_turned: height > width }
}

// The same canvas in the window's pixels. Its plan lies as it was painted, even if a fraction of a
// pixel makes the other side the longer one here.
pub fn Viewport.shown_at(self, width: F64, height: F64) -> Viewport {
  Viewport { ..self, width, height }
}

// Pixels for each centimeter.
pub fn Viewport.scale(self) -> F64 {
  min(max(@width, @height) / F64(plan_width), min(@width, @height) / F64(plan_height))
}

pub fn Viewport.angle(self) -> F64 {
  if @is_turned { (-90.0).to_radians() } else { 0.0 }
}

// Which way a direction on the screen points on the plan.
pub fn Viewport.plan_direction(self, direction: Vector) -> Vector {
  if @is_turned { direction.perpendicular() } else { direction }
}

pub fn Viewport.plan_place(self, pixel: Vector) -> Vector {
  plan_center + @plan_direction(pixel - xy(@width, @height) / 2.0) / @scale()
}

expect Viewport(800, 600).plan_place(xy(100.0, 40.0)) == xy(200.0, 0.0)
expect Viewport(520, 800).plan_place(xy(10.0, 700.0)) == xy(200.0, 20.0)
