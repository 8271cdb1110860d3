import ./autopilot
import ./routes { room_for }
import ./run { Controls }
import ./song { Seed }

// A hook that's ringed outside the view makes it open at once, so the view has to be ahead of that.
test "on a steady trip, the view never jumps or opens far" {
  song = each(0..60)
  var run = Run(room_for(song)), camera = Camera.framing(run)

  // After a wide gap, the hook that's held can be a loop's full reach behind the cassette.
  widest = if song == 1 { 1300.0 } else { 1550.0 }
  loop {
    for _ in 0..4 { run.step(autopilot.controls(run)) }
    if run.stance == :home { return }
    before = camera
    camera.follow(run, 0.016)
    expect (camera.right - before.right).abs() < 30.0 and (camera.top - before.top).abs() < 30.0
    expect camera.right - camera.left < widest and camera.bottom - camera.top < 1300.0
  }
}

test "whatever is pressed, the view has the cassette in it" (
  song: Seed,
  moves: List<(Controls, u8)>,
) {
  var run = Run(room_for(song)), camera = Camera.framing(run)
  for (controls, length) in moves {
    for _ in 0..Int(length) / 4 {
      for _ in 0..8 { run.step(controls) }
      camera.follow(run, 0.032)
      expect camera.left < run.body.at.x < camera.right
        and camera.top < run.body.at.y < camera.bottom
    }
  }
}
