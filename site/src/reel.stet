// The supply reel and its brake. The brake is a slipping clutch: while the tension is inside its
// band, the tape settles at the song's own speed. Squeezing moves the band up.
import ./tape { Stock }

// The brake takes this long to close or to open.
const squeeze_seconds = 0.25

// The song counts as in tune within half a semitone.
const tolerance = 0.03

// The reel can't turn faster than this, so the tape never jumps. Hard play reaches 8 to 10.
pub const top_speed = 50.0

// `speed` is 1 for the song's own speed. `brake` goes from 0, which is open, to 1.
pub data Reel { speed: F64 = 0.0, brake: F64 = 0.0 }

// A range of tensions, in grams.
pub data Band { low: F64, high: F64 }

pub spec fn Band.has(self, tension: F64) -> Bool { @low <= tension <= @high }

// One step in the band. A song that's in tune stays so, and one that isn't gets 2% nearer.
pub spec fn is_settling(before: F64, after: F64) -> Bool {
  opaque

  if before < 0.97 { return before + (1.0 - before) * 0.02 <= after <= 1.0 }
  if before > 1.03 { return 1.0 <= after <= before - (before - 1.0) * 0.02 }
  0.97 <= after <= 1.03
}

pub type Pitch = rewinding | stopped | flat | in_tune | sharp

pub fn Reel.band(self) -> Band {
  // It's always wide enough to aim for, and none of it is over standard tape's limit.
  claim if 0.0 <= @brake <= 1.0 {
    0.0 < result.low and result.low + 40.0 <= result.high < F64(Stock.standard.limit)
  }

  Band { low: 10.0 + 40.0 * @brake, high: 52.0 + 63.0 * @brake }
}

pub fn Reel.pitch(self) -> Pitch {
  claim if @speed.is_finite() { (result == :in_tune) == (0.97 <= @speed <= 1.03) }

  if @speed < 0.0 { return :rewinding }
  if @speed < 0.05 { return :stopped }
  if @speed < 1.0 - tolerance { return :flat }
  if @speed > 1.0 + tolerance { :sharp } else { :in_tune }
}

pub fn Reel.work_brake(edit self, is_squeezed: Bool, seconds: F64) {
  claim if 0.0 <= old @brake <= 1.0 and 0.0 <= seconds <= 0.1 { 0.0 <= @brake <= 1.0 }

  // Each step of the game closes or opens it by over 1.5% of its travel, until it's at the end.
  claim if 0.0 <= old @brake <= 1.0 and seconds == 0.004 {
    if is_squeezed {
      @brake >= min(old @brake + 0.015, 1.0)
    } else {
      @brake <= max(old @brake - 0.015, 0.0)
    }
  }

  travel = seconds / squeeze_seconds
  @brake = (@brake + if is_squeezed { travel } else { -travel }).clamp(0.0, 1.0)
}

pub fn Reel.turn(edit self, tension: F64, seconds: F64) {
  proved require 0.0 <= @speed <= top_speed,
    0.0 <= @brake <= 1.0,
    0.0 <= tension <= 9999.0,
    0.0 <= seconds <= 0.1

  claim 0.0 <= @speed <= top_speed
  claim if @band().has(tension) and seconds == 0.004 { is_settling(old @speed, @speed) }

  driven = @driven_speed(tension)
  if driven > @speed {
    // The reel takes a moment to spin up, which is why a sudden catch pulls so hard.
    @speed = min(@speed + (driven - @speed) * 6.0 * seconds, top_speed)
  } else if @speed > 1.0 {
    @speed = max(@speed - (@speed - 0.95) * 10.0 * seconds, max(driven, 1.0))
  } else {
    // The reel coasts, so a quick change of hooks doesn't interrupt the song.
    drag = 0.012 + (1.0 - @speed) * 1.7 + @brake * 0.1
    @speed = max(@speed - drag * seconds, driven)
  }
}

// The speed at which the reel would settle under this tension.
fn Reel.driven_speed(self, tension: F64) -> F64 {
  proved require 0.0 <= @brake <= 1.0, 0.0 <= tension <= 9999.0

  claim 0.0 <= result <= 1e6
  claim if @band().has(tension) { result == 1.0 }

  Band { low, high } = @band()
  if tension < low { return max(5.0 * tension / low - 4.0, 0.0) }
  if tension <= high { return 1.0 }
  excess = (tension - high) / 44.0
  1.0 + 0.4 * excess + 0.45 * excess * excess
}
