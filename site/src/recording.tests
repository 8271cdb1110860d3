import codec

test "a file has the standard header, and then its samples" {
  file = wav([0.5, -1.0, 0.0, 0.0], [])
  expect codec.hex(file[..24]) == "524946462c00000057415645666d74201000000001000100"
  expect codec.hex(file[24..]) == "007d000000fa000002001000646174610800000000400180" + "00000000"
}

test "a scar is in the file at its own time, and nowhere else" {
  samples = List.filled(64_000, F32(0.25))
  clean = wav(samples, [])
  scarred = wav(samples, [Crease { from: 100_000, to: 150_000, tension: 160 }])
  (from, to) = (44 + 2 * 32_000, 44 + 2 * 48_000)
  expect scarred[..from] == clean[..from] and scarred[to..] == clean[to..]
  expect scarred[from..to] != clean[from..to]
}
