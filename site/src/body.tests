import ./stretches

const bedroom = Room(stretches.song_one)

fn after_falling(take body: Body, milliseconds: Int) -> Body {
  for _ in 0..milliseconds by 4 { body.fall(bedroom, point(0.0, 0.0), 0.004) }
  body
}

test "the cassette comes to rest on top of the desk" {
  body = after_falling(Body { at: point(2000.0, 900.0) }, 4000)
  expect body.is_grounded(bedroom) and body.at.y.is_near(1290.0 - 36.0, 1.0)
}

test "the bed throws the cassette back up" {
  body = after_falling(Body { at: point(7500.0, 984.0) }, 2100)
  expect body.at.y < 1140.0
}

test "the side of the desk turns the cassette back, and doesn't lift it" {
  body = after_falling(Body { at: point(1400.0, 1400.0), velocity: point(600.0, 0.0) }, 300)
  expect body.at.x < 1500.0 and body.at.y > 1400.0 and body.velocity.x < 0.0
}

test "the cassette never leaves the room" (across: i16, down: i16) {
  velocity = point(F64(across), F64(down)) / 8.0
  body = after_falling(Body { at: point(400.0, 560.0), velocity }, 4000)
  expect 0.0 < body.at.x < bedroom.width and 0.0 < body.at.y < room.floor
}
