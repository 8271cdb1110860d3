import codec

test "a file has the standard header, and then its samples" {
  file = wav([0.5, -1.0, 0.0, 0.0], [])
  expect codec.hex(file[..24]) == "524946462c00000057415645666d74201000000001000100"
  expect codec.hex(file[24..]) == "007d000000fa000002001000646174610800000000400180" + "00000000"
}

test "a scar is in the file at its own time, and nowhere else" {
  samples = List.filled(64_000, F32(0.25))
  clean = wav(samples, [])
  scarred = wav(samples, [Crease { from: 100_000, to: 150_000, tension: 160 }])
  (from, to) = (44 + 2 * 32_000, 44 + 2 * 48_000)
  expect scarred[..from] == clean[..from] and scarred[to..] == clean[to..]
  expect scarred[from..to] != clean[from..to]
}

test "a smooth tape is saved just as it was recorded" (levels: List<i16>) {
  wanted = levels.map(level => max(level, -32_767))
  file = wav(wanted.map(level => F32(F64(level) / 32_767.0)), [])
  expect file.size == 44 + 2 * wanted.size
  for i, level in wanted { expect file.le16(44 + 2 * i) == u16.wrap(level) }
}

test "the last sample is saved too, even if it's the only one" {
  expect codec.hex(wav([0.0, 0.5], [])[44..]) == "00000040"
  expect codec.hex(wav([0.5], [])[44..]) == "0040"
}
