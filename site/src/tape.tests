fn swinging_at(place: Size, stock: Stock = :standard) -> Tape {
  var tape = Tape(stock: stock)
  tape.fit_loop(800_000)
  tape.pay_out(place)
  tape
}

test "tape goes from the supply reel, through the air, to the take-up reel" {
  var tape = swinging_at(250_000)
  expect (tape.supply, tape.air, tape.take_up) == (2_150_000, 1_050_000, 900_000)
  tape.fit_loop(0)
  expect (tape.supply, tape.air, tape.take_up) == (2_150_000, 0, 1_950_000)
  expect seconds_at(tape.head()) == 2.5
}

test "the song can't be played past its end, or wound back past its start" {
  var tape = swinging_at(9_000_000)
  expect tape.supply == 0 and tape.head() == 2_400_000
  tape.wind_back(9_000_000)
  expect (tape.supply, tape.air, tape.take_up) == (2_400_000, 1_700_000, 0)
}

test "the limit itself is safe, and one gram more creases" {
  (stock, limit) = each((Stock.standard, 130), (Stock.thin, 110))
  var tape = swinging_at(500_000, stock: stock)
  tape.strain(limit)
  expect tape.creases.is_empty()
  tape.strain(limit + 1)
  expect tape.creases == [Crease { from: 465_000, to: 500_000, tension: limit + 1, stock }]
}

test "one long catch leaves one crease, which remembers its worst tension" {
  var tape = swinging_at(500_000)
  for tension in [190, 260, 200] {
    tape.strain(tension)
    tape.pay_out(10_000)
  }

  expect tape.creases == [Crease { from: 465_000, to: 520_000, tension: 260 }]
}

test "gathering in the loop in the middle of a catch doesn't split its crease" {
  var tape = swinging_at(500_000)
  tape.strain(190)
  tape.pay_out(4000)
  tape.gather(1000)
  tape.strain(200)
  expect tape.creases == [Crease { from: 465_000, to: 504_000, tension: 200 }]
  tape.strain(130)
  tape.gather(1000)
  expect tape.air == 1000
}

test "one step at the limit ends a catch, so the next pull starts another crease" {
  var tape = swinging_at(500_000)
  for tension in [260, 130, 131] {
    tape.strain(tension)
    tape.pay_out(10_000)
  }

  expect tape.creases == [
    Crease { from: 465_000, to: 500_000, tension: 260 },
    Crease { from: 485_000, to: 520_000, tension: 131 },
  ]
}

test "a crease stays at its place when the tape is wound back and creased earlier on" {
  var tape = swinging_at(500_000)
  tape.strain(200)
  tape.wind_back(300_000)
  tape.strain(220)
  expect tape.creases.map(crease => (crease.from, crease.to))
    == [(465_000, 500_000), (165_000, 200_000)]
}

// Catches begin in the song's first 7 cm, so that they often overlap. Each step of one pays out
// some tape, and then pulls this many grams more than 131.
data Catch { start: u16, steps: List<(u8, u8)> } where not steps.is_empty()

fn Tape.make(edit self, hard_catch: Catch) {
  @wind_back(song_length)
  @pay_out(Int(hard_catch.start) + 1)
  for (length, excess) in hard_catch.steps {
    @pay_out(Int(length) * 20)
    @strain(131 + Int(excess))
  }

  @strain(130)
}

test "each catch leaves just the crease that it would on a fresh tape" (catches: List<Catch>) {
  var tape = swinging_at(0), expected = List<Crease>()
  for hard_catch in catches {
    var fresh = swinging_at(0)
    fresh.make(hard_catch)
    expect fresh.creases.size == 1
    expected.extend(fresh.creases)
    tape.make(hard_catch)
    expect tape.creases == expected
  }
}

test "the leader has no song on it to crease" {
  var tape = swinging_at(0)
  tape.strain(400)
  expect tape.creases.is_empty()
}

expect swinging_at(5_000).in_centimeters() == Centimeters { supply: 239, air: 81, take_up: 90 }

test length_of {
  0.016     => 1600
  0.000_016 => 2
  -1.0      => 0
  3600.0    => 2_400_000
}
