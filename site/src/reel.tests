fn Reel.run_for(edit self, milliseconds: Int, tension: F64, is_squeezed: Bool) {
  for _ in 0..milliseconds by 4 {
    @work_brake(is_squeezed, 0.004)
    @turn(tension, 0.004)
  }
}

fn pitch_under(tension: F64, is_squeezed: Bool) -> Pitch {
  var reel = Reel { speed: 1.0 }
  reel.run_for(3000, tension, is_squeezed)
  reel.pitch()
}

test "the cassette's own weight plays in tune, and the brake can hold it still" {
  expect pitch_under(40.0, false) == :in_tune
  expect pitch_under(40.0, true) == :stopped
}

test "the bottom of a swing plays sharp unless the brake is on" {
  expect pitch_under(100.0, false) == :sharp
  expect pitch_under(100.0, true) == :in_tune
}

test "every tension in the band that's shown plays in tune" (brake: u8, share: u8) {
  var reel = Reel { brake: F64(brake) / 255.0 }
  band = reel.band()
  for _ in 0..250 {
    reel.turn(band.low + (band.high - band.low) * F64(share) / 255.0, 0.004)
  }

  expect reel.pitch() == :in_tune
}

test "a slack reel coasts in tune for a moment, then droops and stops" {
  var reel = Reel { speed: 1.0 }
  reel.run_for(900, 0.0, false)
  expect reel.pitch() == :in_tune
  reel.run_for(700, 0.0, false)
  expect reel.pitch() == :flat
  reel.run_for(1800, 0.0, false)
  expect reel.speed == 0.0
}

test "no pull turns the reel faster than its top speed" {
  var reel = Reel {}
  reel.run_for(100, 9999.0, false)
  expect reel.speed == 50.0
}

test "the reel takes a moment to follow the needle into the green, but under 0.7 s" {
  (speed, is_squeezed) = (each(0.0, 0.9, 1.2, 8.0, top_speed), each(false, true))
  var reel = Reel { speed, brake: if is_squeezed { 1.0 } else { 0.0 } }
  reel.run_for(100, 51.0, is_squeezed)
  expect reel.pitch() != :in_tune
  reel.run_for(596, 51.0, is_squeezed)
  expect reel.pitch() == :in_tune
}
