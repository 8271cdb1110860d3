fn arrived() -> Playback {
  var cassette = Tape()
  cassette.pay_out(1_400_000)
  Playback(cassette)
}

test "the player rewinds, plays for 24 seconds and stops" {
  var playback = arrived()
  playback.advance(0.5)
  expect playback.tape.head() == 700_000 and playback.tape.air == 0
  playback.advance(0.5)
  playback.advance(23.0)
  expect playback.tape.head() == 2_300_000 and playback.speed() == 1.0
  playback.advance(1.0)
  expect playback.transport == :stopped
  playback.toggle()
  expect playback.tape.head() == 0 and playback.transport == :playing
}

test "stopping holds the place, even during the rewind" {
  var playback = arrived()
  playback.advance(0.5)
  playback.toggle()
  playback.advance(5.0)
  playback.toggle()
  playback.advance(1.0)
  expect playback.tape.head() == 800_000
}

test "a stopped player holds its place however long it waits" {
  var playback = arrived()
  playback.toggle()
  playback.advance(each(1e300, F64.infinity()))
  expect playback.tape.head() == 1_400_000
}

test "a tab that was hidden through the rewind still plays the song from its start" {
  var playback = arrived()
  playback.advance(3600.0)
  expect playback.tape.head() == 0 and playback.transport == :playing
}

expect [0, 1, 2, 3, 5, 6].map(count => Text(condition(count))) == [
  "Mint condition", "Lightly worn", "Lightly worn", "Well loved", "Well loved", "Thoroughly chewed",
]
