// The song as a WAV file, just as the tape player plays it.
import ./deck
import ./synth { sample_rate }
import ./tape { Crease }

// The file has one channel of 16-bit samples.
pub fn wav(samples: [F32], creases: [Crease]) -> List<u8> {
  size = u32(samples.size * 2)
  var file = List<u8>()
  file.extend("RIFF")
  file.put_le32(36 + size)
  file.extend("WAVEfmt ")
  file.put_le32(16)  // The size of the format.
  file.put_le16(1)   // Plain samples.
  file.put_le16(1)   // Channels.
  file.put_le32(sample_rate)
  file.put_le32(sample_rate * 2)  // Bytes a second.
  file.put_le16(2)                // Bytes a sample.
  file.put_le16(16)               // Bits a sample.
  file.extend("data")
  file.put_le32(size)
  for i in 0..samples.size {
    level = deck.sound_at(samples, creases, F64(i) / F64(sample_rate))
    file.put_le16(u16.wrap((level * 32_767.0).round().to_int_clamped(-32_767, 32_767)))
  }

  file
}
