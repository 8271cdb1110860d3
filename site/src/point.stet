import vectors { Vec2 }

// A position or a velocity in the room, in millimeters, with y pointing down.
pub type Point = Vec2<F64>

pub fn point(x: F64, y: F64) -> Point { Vec2 { x, y } }

// Goes from 0 to 1 as `progress` does, but starts and stops gently.
pub fn eased(progress: F64) -> F64 {
  t = progress.clamp(0.0, 1.0)
  t * t * (3.0 - 2.0 * t)
}
