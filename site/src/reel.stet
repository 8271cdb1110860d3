// The supply reel and its brake. The brake is a slipping clutch: while the tension is inside its
// band, the tape runs at the song's own speed. Squeezing moves the band up.

// The brake takes this long to close or to open.
const squeeze_seconds = 0.25

// The song counts as in tune within half a semitone.
const tolerance = 0.03

// `speed` is 1 for the song's own speed. `brake` goes from 0, which is open, to 1.
pub data Reel { speed: F64 = 0.0, brake: F64 = 0.0 }

// A range of tensions, in grams.
pub data Band { low: F64, high: F64 }

pub type Pitch = rewinding | stopped | flat | in_tune | sharp

pub fn Reel.band(self) -> Band {
  Band { low: 12.0 + 44.0 * @brake, high: 60.0 + 80.0 * @brake }
}

pub fn Reel.pitch(self) -> Pitch {
  if @speed < 0.0 { return :rewinding }
  if @speed < 0.05 { return :stopped }
  if @speed < 1.0 - tolerance { return :flat }
  if @speed > 1.0 + tolerance { :sharp } else { :in_tune }
}

pub fn Reel.work_brake(edit self, is_squeezed: Bool, seconds: F64) {
  travel = seconds / squeeze_seconds
  @brake = (@brake + if is_squeezed { travel } else { -travel }).clamp(0.0, 1.0)
}

pub fn Reel.turn(edit self, tension: F64, seconds: F64) {
  driven = @driven_speed(tension)
  if driven > @speed or @speed > 1.0 {
    @speed += (max(driven, min(@speed, 0.99)) - @speed) * 14.0 * seconds
  } else {
    // The reel coasts, so a quick change of hooks doesn't interrupt the song.
    drag = 0.025 + (1.0 - @speed) * 2.0 + @brake * 0.25
    @speed = max(@speed - drag * seconds, driven)
  }
}

// The speed at which the reel would settle under this tension.
fn Reel.driven_speed(self, tension: F64) -> F64 {
  Band { low, high } = @band()
  if tension < low { return max(4.0 * tension / low - 3.0, 0.0) }
  if tension <= high { return 1.0 }
  excess = (tension - high) / 48.0
  1.0 + 0.2 * excess + 0.6 * excess * excess
}
