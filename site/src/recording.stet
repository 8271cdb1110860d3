// The song as a WAV file, just as the tape player plays it.
import ./deck
import ./synth { sample_rate }
import ./tape { Crease }

const header_size = 44

// A level from -1 to 1 as a signed 16-bit sample.
fn to_pcm(level: F64) -> Int {
  claim if -1.0 <= level <= 1.0 { (F64(result) - level * 32_767.0).abs() <= 0.501 }

  // A crackle that's too loud is clipped, and doesn't wrap round.
  claim -32_767 <= result <= 32_767

  (level * 32_767.0).round().to_int_clamped(-32_767, 32_767)
}

spec fn has_level(file: [u8], sample: Int, level: F64) -> Bool {
  bits = u16.wrap(to_pcm(level))
  at = header_size + 2 * sample
  0 <= at < file.size - 1 and file[at] == u8.wrap(bits) and file[at + 1] == u8.wrap(bits >> 8)
}

// The file has one channel of 16-bit samples.
pub fn wav(samples: [F32], creases: [Crease]) -> List<u8> {
  // Each sample is the tape's sound at its own moment.
  claim result.size == header_size + 2 * samples.size
  claim every i in 0..samples.size {
    has_level(result, i, deck.sound_at(samples, creases, F64(i) / F64(sample_rate)))
  }

  // No crease harms a moment that it doesn't cover.
  claim every i in 0..samples.size {
    seconds = F64(i) / F64(sample_rate)
    if deck.is_smooth_at(creases, seconds) {
      has_level(result, i, deck.recorded_at(samples, seconds))
    }
  }

  size = u32(samples.size * 2)
  var file = List<u8>()
  file.extend("RIFF")
  file.put_le32(36 + size)
  file.extend("WAVEfmt ")
  file.put_le32(16)  // The size of the format.
  file.put_le16(1)   // Plain samples.
  file.put_le16(1)   // Channels.
  file.put_le32(sample_rate)
  file.put_le32(sample_rate * 2)  // Bytes a second.
  file.put_le16(2)                // Bytes a sample.
  file.put_le16(16)               // Bits a sample.
  file.extend("data")
  file.put_le32(size)
  for i in 0..samples.size {
    invariant file.size == header_size + 2 * i

    // Writing a sample leaves the earlier ones as they were.
    invariant every done in 0..i {
      has_level(file, done, deck.sound_at(samples, creases, F64(done) / F64(sample_rate)))
    }

    level = deck.sound_at(samples, creases, F64(i) / F64(sample_rate))
    file.put_le16(u16.wrap(to_pcm(level)))
  }

  file
}
