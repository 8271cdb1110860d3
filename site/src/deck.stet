// The tape head. It reads the recording at whatever speed the tape moves, through any creases.
import ./synth { noise, sine }
import ./tape { Crease }

// Where the tape is, and how fast it's going, where 1 is the song's own speed.
pub data Cue {
  place: Int = 0,
  speed: F64 = 0.0,
  creases: List<Crease> = [],

  // A hard catch is going on, or ended so lately that a frame could have missed it.
  was_just_strained: Bool = false,

  // This changes each time that the tape is sent straight to a place.
  skips: Int = 0,
}

// How badly one crease damages a place that it covers. The damage fades in and out at its ends.
fn damage_from(crease: Crease, place: Int) -> F64 {
  // Every crease that a Tape can hold does plain damage, once the head is 4 mm into it.
  claim if 0 <= crease.from
      and crease.to <= tape.song_length
      and crease.tension > crease.stock.limit {
    if crease.from + 4000 <= place <= crease.to - 4000 { 0.65 <= result <= 1.0 }
  }

  edge = F64(min(place - crease.from, crease.to - place)) / 4000.0
  depth = 0.65 + F64(crease.tension - crease.stock.limit) / 150.0
  prove if crease.tension > crease.stock.limit { depth >= 0.655 }
  min(edge, 1.0) * min(depth, 1.0)
}

spec fn is_worst_damage(damage: F64, creases: [Crease], place: Int) -> Bool {
  creases.any(crease => crease.covers(place) and damage_from(crease, place) == damage)
    and not creases.any(crease => crease.covers(place) and damage_from(crease, place) > damage)
}

// How badly the tape is damaged at a place, from 0 to 1, or none if it's smooth there. Nothing but
// the place decides this, so a scar sounds at the same moment every time.
fn damage_at(creases: [Crease], place: Int) -> F64? {
  claim (result is not none) == creases.any(crease => crease.from <= place < crease.to)
  claim if result is some(damage) { is_worst_damage(damage, creases, place) }

  var worst: F64? = none
  for i, crease in creases {
    invariant match worst {
      some(so_far) => is_worst_damage(so_far, creases[..i], place)
      none => not creases[..i].any(earlier => earlier.covers(place))
    }

    if not crease.covers(place) { continue }
    damage = damage_from(crease, place)
    worst = max(worst else damage, damage)
  }

  worst
}

// What's on the tape, `seconds` into the song. This is what's played and what's saved.
pub fn sound_at(samples: [F32], creases: [Crease], seconds: F64) -> F64 {
  // Smooth tape has just what was recorded. Creased tape has the worst damage that's at this place.
  claim if is_smooth_at(creases, seconds) { identical(result, recorded_at(samples, seconds)) }
  claim is_smooth_at(creases, seconds) or any worst: F64 {
    is_worst_damage(worst, creases, tape.place_at(seconds))
      and identical(result, damaged_at(samples, worst, seconds))
  }

  damage = damage_at(creases, tape.place_at(seconds)) else return recorded_at(samples, seconds)
  damaged_at(samples, damage, seconds)
}

pub spec fn is_smooth_at(creases: [Crease], seconds: F64) -> Bool {
  not creases.any(crease => crease.from <= tape.place_at(seconds) < crease.to)
}

// Damage makes the recording warble, drop out and crackle.
fn damaged_at(samples: [F32], damage: F64, seconds: F64) -> F64 {
  place = tape.place_at(seconds)
  warbled = recorded_at(samples, seconds + 0.003 * damage * sine(seconds * 11.0))
  contact = 1.0 - damage * (0.45 + 0.4 * sine(seconds * 17.0))
  crackle = if noise(place / 150) > 0.7 { 0.3 * noise(place / 12) } else { 0.0 }
  warbled * contact + crackle * damage
}

// Between two samples, the level goes in a straight line. After the last, it goes to silence.
pub fn recorded_at(samples: [F32], seconds: F64) -> F64 {
  claim never panics

  position = seconds * F64(synth.sample_rate)
  i = position.floor().to_int(0, samples.size) else return 0.0
  if i == samples.size { return 0.0 }
  share = position - F64(i)
  F64(samples[i]) * (1.0 - share) + F64(samples.get(i + 1) else 0.0) * share
}

// Cues come once a frame, and the deck fills in the time between them. `seconds` is where it's
// reading, and `lag` is how far that's behind the last cue.
pub type Deck {
  samples: List<F32>,
  rate: F64,
  cue: Cue = Cue {},
  seconds: F64 = 0.0,
  speed: F64 = 0.0,
  lag: F64 = 0.0,
  crunch: F64 = 0.0,
  ticks: Int = 0,
}

pub fn Deck.new(take samples: List<F32>, rate: F64) -> Deck { Deck { samples, rate } }

pub fn Deck.follow(edit self, take cue: Cue) {
  claim identical(@cue, cue) and identical(@samples, old @samples)

  // A skip, however short, isn't lateness. Making it up would bend the song out of tune.
  claim if cue.skips != old @cue.skips {
    identical(@seconds, tape.seconds_at(cue.place)) and @lag == 0.0
  }

  // A fresh crease is already past the head, so the deck makes the noise of it happening.
  if cue.was_just_strained and not @cue.was_just_strained { @crunch = 1.0 }

  // A rewind stops dead when play starts. Easing out of it would leave the deck so far behind that
  // it jumped over the song's opening.
  if @speed < 0.0 < cue.speed { @speed = 0.0 }
  @lag = tape.seconds_at(cue.place) - @seconds
  if cue.skips != @cue.skips or @lag.abs() > 0.25 or @speed.abs() < 0.01 {
    @seconds = tape.seconds_at(cue.place)
    @lag = 0.0
  }

  @cue = cue
}

pub fn Deck.fill(edit self, edit block: [F32]) {
  for edit sample in block { sample = F32(@next_sample()) }
}

fn Deck.next_sample(edit self) -> F64 {
  // What's played is the sound at the place being read, through the creases of the latest cue.
  claim identical(result, @amplified(sound_at(@samples, @cue.creases, @seconds)))
  claim identical(@cue, old @cue) and identical(@samples, old @samples)

  // Frames come a little early or late. Chasing that would put a wobble in a steady song.
  catch_up = 2.0 * (@lag - @lag.clamp(-0.03, 0.03))
  @speed += (@cue.speed - @speed) * 120.0 / @rate
  @seconds += (@speed + catch_up) / @rate
  @lag -= catch_up / @rate
  @crunch *= 1.0 - 14.0 / @rate
  @ticks += 1
  @amplified(sound_at(@samples, @cue.creases, @seconds))
}

// What comes out of the speaker when the head reads this level.
fn Deck.amplified(self, level: F64) -> F64 {
  // A head reads nothing from tape that's standing still, and fast tape would be shrill.
  volume = min(@speed.abs() * 4.0, 1.0) / max(@speed.abs(), 1.0).sqrt()
  crunching = 0.5 * @crunch * noise(@ticks / 5) * noise(@ticks / 300)
  (level * volume + crunching).clamp(-1.0, 1.0)
}
