import ./point { Point, point }
import ./room

// Where the middle of the picture should be, to show the cassette and what's ahead of it.
pub fn framing(cassette: Point) -> Point {
  point((cassette.x + 230.0).clamp(640.0, room.width - 500.0), 690.0 + cassette.y * 0.14)
}

pub fn follow(camera: Point, cassette: Point, seconds: F64) -> Point {
  camera.mix(framing(cassette), 1.0 - (-4.0 * seconds).exp())
}
