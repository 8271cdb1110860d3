// The cassette as a thing that falls, tumbles and bumps into furniture.
import math { pi, tau }
import ./point { Point, point }
import ./room { Room, Solid }

// This is far less than real gravity, so that a swing lasts about a bar of the song.
pub const gravity = 370.0
pub const grams = 40.0

const radius = 36.0

// `tilt` is in radians, clockwise, and `spin` is how fast it changes.
pub data Body { at: Point, velocity: Point = point(0.0, 0.0), tilt: F64 = 0.0, spin: F64 = 0.0 }

// Moves on under gravity and `push`, which is an acceleration.
pub fn Body.fall(edit self, room: Room, push: Point, seconds: F64) {
  @velocity += (push + point(0.0, gravity)) * seconds
  @at += @velocity * seconds
  @tilt += @spin * seconds
  @stay_inside_walls(room)
  for solid in room.solids { @bounce_off(solid, seconds) }
}

// Swings round, the short way, to hang at this tilt.
pub fn Body.lean_to(edit self, tilt: F64, seconds: F64) {
  gap = (tilt - @tilt + pi).floor_mod(tau) - pi
  @spin += (gap * 160.0 - @spin * 16.0) * seconds
}

pub fn Body.is_grounded(self, room: Room) -> Bool {
  room.solids.any(solid => @is_over(solid) and @at.y > solid.top - radius - 12.0)
}

fn Body.is_over(self, solid: Solid) -> Bool { solid.left - radius < @at.x < solid.right + radius }

fn Body.stay_inside_walls(edit self, room: Room) {
  inside = point(@at.x.clamp(radius, room.width - radius), max(@at.y, radius))
  if inside.x != @at.x { @velocity.x *= -0.2 }
  if inside.y != @at.y { @velocity.y *= -0.2 }
  @at = inside
}

// The cassette leaves by whichever face is nearest.
fn Body.bounce_off(edit self, solid: Solid, seconds: F64) {
  depth = @at.y + radius - solid.top
  if depth <= 0.0 or not @is_over(solid) { return }
  to_left = solid.left - radius - @at.x
  to_right = solid.right + radius - @at.x
  sideways = if -to_left < to_right { to_left } else { to_right }
  if sideways.abs() < depth {
    @at.x += sideways
    @velocity.x = (@velocity.x * solid.piece.bounce).copysign(sideways)
  } else {
    @at.y -= depth
    @velocity.y = -@velocity.y.abs() * solid.piece.bounce
    @velocity.x *= 1.0 - 4.0 * seconds
    @lean_to(0.0, seconds)
  }
}
