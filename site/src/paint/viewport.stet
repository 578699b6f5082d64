// How the plan lies on a canvas. On one that's taller than it's wide, as a phone's is, the plan is
// turned a quarter so that it fills the screen, with its left side at the bottom.
import ../rules/geometry { plan_height, plan_width }
import ../vector { Vector, plan_center, xy }

pub data Viewport { width: F64, height: F64 }

pub fn Viewport.is_turned(self) -> Bool { @height > @width }

// Pixels for each centimeter.
pub fn Viewport.scale(self) -> F64 {
  min(max(@width, @height) / F64(plan_width), min(@width, @height) / F64(plan_height))
}

pub fn Viewport.angle(self) -> F64 {
  if @is_turned() { (-90.0).to_radians() } else { 0.0 }
}

// Which way a direction on the screen points on the plan.
pub fn Viewport.plan_direction(self, direction: Vector) -> Vector {
  if @is_turned() { direction.perpendicular() } else { direction }
}

pub fn Viewport.plan_place(self, pixel: Vector) -> Vector {
  plan_center + @plan_direction(pixel - xy(@width, @height) / 2.0) / @scale()
}

expect Viewport { width: 800.0, height: 600.0 }.plan_place(xy(100.0, 40.0)) == xy(200.0, 0.0)
expect Viewport { width: 520.0, height: 800.0 }.plan_place(xy(10.0, 700.0)) == xy(200.0, 20.0)
