// Records a song onto tape, as samples.
import math { tau }
import ./song { Note, Song, Voice }
import ./tape

pub const sample_rate = 32_000
pub const sample_count = tape.song_seconds * sample_rate

const sixteenth_samples = sample_count / song.sixteenth_count

// `ring` is how many seconds a note takes to die away after its end. `echo` is the share of it that
// comes back three sixteenths later.
data Sound { volume: F64, ring: F64, echo: F64 = 0.0 }

table sound_of(voice: Voice) -> Sound {
  :lead  => Sound { volume: 0.2, ring: 0.06, echo: 0.28 }
  :keys  => Sound { volume: 0.07, ring: 0.15 }
  :bell  => Sound { volume: 0.045, ring: 0.2, echo: 0.35 }
  :bass  => Sound { volume: 0.22, ring: 0.02 }
  :kick  => Sound { volume: 0.45, ring: 0.15 }
  :snare => Sound { volume: 0.24, ring: 0.1 }
  :hat   => Sound { volume: 0.05, ring: 0.02 }
}

pub fn record(music: Song) -> List<F32> {
  var mix = List.filled(sample_count, 0.0)
  for note in music.notes { add_note(edit mix, note) }

  // Tape rounds off the loudest peaks.
  mix.map(level => F32(level / (1.0 + level * level).sqrt()))
}

fn add_note(edit mix: [F64], note: Note) {
  Sound { volume, ring, echo } = sound_of(note.voice)
  frequency = 440.0 * (F64(note.pitch - 69) / 12.0).exp2()
  start = note.start * sixteenth_samples
  count = note.length * sixteenth_samples + (ring * F64(sample_rate)).to_int_clamped(0, sample_rate)
  for i in 0..min(count, mix.size - start) {
    time = F64(i) / F64(sample_rate)
    fade = min(time / 0.003, min(F64(count - i) / (ring * F64(sample_rate)), 1.0))
    level = volume * fade * wave(note.voice, time * frequency, time, start + i)
    mix[start + i] += level
    later = start + i + 3 * sixteenth_samples
    if later < mix.size { mix[later] += level * echo }
  }
}

// One sample of a voice, `cycles` and `time` into its note. Most are frequency modulation, with a
// bright start that mellows.
fn wave(voice: Voice, cycles: F64, time: F64, sample: Int) -> F64 {
  match voice {
    :lead => {
      phase = cycles + 0.12 * min(time * 2.0, 1.0) * sine(time * 5.5)
      sine(phase + (0.12 + 0.14 * decay(time, 0.15)) * sine(phase * 2.0)) * decay(time, 1.4)
    }
    :keys => sine(cycles + 0.26 * decay(time, 0.3) * sine(cycles)) * decay(time, 0.9)
    :bell => sine(cycles + 0.15 * decay(time, 0.05) * sine(cycles * 4.0)) * decay(time, 0.18)
    :bass => sine(cycles + (0.12 + 0.25 * decay(time, 0.08)) * sine(cycles)) * decay(time, 0.8)
    :kick => sine(48.0 * time + 3.2 * (1.0 - decay(time, 0.03))) * decay(time, 0.11)
    :snare => noise(sample / 2) * decay(time, 0.07) + 0.7 * sine(185.0 * time) * decay(time, 0.04)
    :hat => (noise(sample) - noise(sample + 1)) * decay(time, 0.025)
  }
}

// The angle is in whole turns.
pub fn sine(turns: F64) -> F64 { ((turns - turns.round()) * tau).sin() }

fn decay(time: F64, seconds: F64) -> F64 { (-time / seconds).exp() }

// White noise from -1 to 1, which is always the same at the same position.
pub fn noise(position: Int) -> F64 {
  var bits = u32.wrap(position) *% 0x9e37_79b1
  bits = (bits ^ (bits >> 15)) *% 0x85eb_ca6b
  bits = (bits ^ (bits >> 13)) *% 0xc2b2_ae35
  F64(bits ^ (bits >> 16)) / 2_147_483_648.0 - 1.0
}
