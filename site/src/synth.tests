// How much of a frequency there is in some samples.
pub fn strength(samples: [F32], frequency: F64, rate: Int) -> F64 {
  var along = 0.0, across = 0.0
  for i, sample in samples {
    angle = tau * frequency * F64(i) / F64(rate)
    along += F64(sample) * angle.sin()
    across += F64(sample) * angle.cos()
  }

  2.0 * along.hypot(across) / F64(samples.size)
}

test "a note sounds at its time and its pitch" {
  note = Note { voice: :keys, start: 16, length: 8, pitch: 69 }
  samples = record(Song { title: "A", tonic: 57, notes: [note] })
  expect samples[..64_000].all(sample => sample == 0.0)
  heard = samples[64_000..96_000]
  expect strength(heard, 440.0, 32_000) > 10.0 * strength(heard, 466.2, 32_000)
  expect strength(heard, 440.0, 32_000) > 0.02
}

test "a song is loud in every bar, never clips, and fades out at the end of the tape" {
  set_time_limit(120s)
  samples = record(Song(1))
  expect samples.size == 768_000 and samples.all(sample => sample.abs() < 0.9)
  for bar in samples.chunks(64_000) { expect bar.any(sample => sample > 0.3) }
  expect samples[767_000..].all(sample => sample.abs() < 0.001)
}
