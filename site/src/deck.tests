import ./playback { Playback }
import ./synth { strength }
import ./tape { Stock }

// Four seconds of the A above middle C, and then four of the E above that.
fn two_notes() -> List<F32> {
  List.filled_by(256_000, i => {
    frequency = if i < 128_000 { 440.0 } else { 660.0 }
    F32(0.5 * sine(frequency * F64(i) / 32_000.0))
  })
}

fn Deck.listen(edit self, milliseconds: Int) -> List<F32> {
  var block = List.filled(milliseconds * 48, F32(0.0))
  @fill(edit block)
  block
}

fn Deck.settle_on(edit self, cue: Cue) -> List<F32> {
  @follow(cue)
  _ = @listen(100)
  @listen(250)
}

test "the pitch follows the speed of the tape, forward or back" {
  speed = each(0.5, 1.0, 2.0, -1.0)
  var deck = Deck(two_notes(), 48_000.0)
  heard = deck.settle_on(Cue { place: 200_000, speed })
  expect strength(heard, 440.0 * speed.abs(), 48_000) > 0.3
}

test "the deck jumps to a place that's far off, and is silent once the tape stops" {
  var deck = Deck(two_notes(), 48_000.0)
  expect strength(deck.settle_on(Cue { place: 0, speed: 1.0 }), 440.0, 48_000) > 0.45
  expect strength(deck.settle_on(Cue { place: 500_000, speed: 1.0 }), 660.0, 48_000) > 0.45
  expect deck.settle_on(Cue { place: 535_000, speed: 0.0 }).all(sample => sample.abs() < 0.001)
}

test "uneven frames don't bend a steady note" {
  var deck = Deck(two_notes(), 48_000.0), heard = List<F32>()
  for frame in 0..60 {
    deck.follow(Cue { place: frame * 1600 + frame % 3 * 700, speed: 1.0 })
    heard.append(deck.listen(16))
  }

  expect strength(heard[4800..], 440.0, 48_000) > 0.49
}

test "a deck that has fallen behind the tape catches up" {
  var deck = Deck(two_notes(), 48_000.0)
  _ = deck.settle_on(Cue { place: 0, speed: 1.0 })
  deck.follow(Cue { place: 55_000, speed: 1.0 })
  _ = deck.listen(2000)
  expect deck.seconds.is_near(2.55, 0.04)
}

test "a crease changes the sound at its own place, and nowhere else" {
  samples = two_notes()
  (stock, tension) = each((Stock.standard, 131), (Stock.thin, 111))
  creases = [Crease { from: 100_000, to: 140_000, tension, stock }]
  var change = 0.0
  for i in 0..64_000 {
    seconds = F64(i) / 32_000.0
    difference = sound_at(samples, creases, seconds) - sound_at(samples, [], seconds)
    if 32_000 <= i < 44_800 { change += difference.abs() } else { expect difference == 0.0 }
  }

  // Even the lightest crease is plain to hear.
  expect change / 12_800.0 > 0.15
}

// These lie in the song's first 1.3 seconds, so that they often overlap.
data Scar { from: u16, length: u16, excess: u8 }

fn Scar.crease(self) -> Crease {
  Crease { from: @from, to: Int(@from) + @length + 1, tension: 131 + Int(@excess) }
}

test "a crease is heard only where it's the worst, whenever it was made" (
  older: List<Scar>,
  scar: Scar,
) {
  samples = List.filled_by(43_000, i => F32(noise(i)))
  (before, crease) = (older.map(Scar.crease), scar.crease())
  for place in 0..132_000 by 997 {
    seconds = (F64(place) + 0.5) / 100_000.0
    is_worst = crease.covers(place)
      and before.all(
        other => not other.covers(place) or damage_from(other, place) < damage_from(crease, place)
      )
    expected = sound_at(samples, if is_worst { [crease] } else { before }, seconds)
    expect sound_at(samples, before + [crease], seconds) == expected
    expect sound_at(samples, [crease] + before, seconds) == expected
  }
}

test "where a harder and a lighter crease overlap, the harder is heard" {
  samples = two_notes()
  light = Crease { from: 100_000, to: 200_000, tension: 135 }
  hard = Crease { ..light, tension: 160 }
  expect sound_at(samples, [light], 1.501) != sound_at(samples, [hard], 1.501)
  expect sound_at(samples, [hard, light], 1.501) == sound_at(samples, [hard], 1.501)
}

test "there's silence beyond both ends of the recording" {
  expect sound_at(two_notes(), [], -0.1) == 0.0 and sound_at(two_notes(), [], 9.0) == 0.0
}

test "the deck crunches as a crease is made, but not when it's told of old ones" {
  var deck = Deck(two_notes(), 48_000.0)
  creases = [Crease { from: 0, to: 35_000, tension: 150 }]
  deck.follow(Cue { place: 35_000, creases })
  expect deck.listen(100).all(sample => sample == 0.0)
  deck.follow(Cue { place: 35_000, creases, was_just_strained: true })
  expect deck.listen(100).any(sample => sample > 0.1)
}

// The deck loses just over 8 ms in getting up to speed.
test "the deck plays a crease at its own moment, and the song as recorded on both sides" {
  var clean = Deck(two_notes(), 48_000.0), scarred = Deck(two_notes(), 48_000.0)
  cue = Cue { speed: 1.0 }
  clean.follow(cue)
  scarred.follow(Cue { ..cue, creases: [Crease { from: 100_000, to: 140_000, tension: 131 }] })
  expect scarred.listen(1008) == clean.listen(1008)
  for _ in 0..401 { expect scarred.listen(1) != clean.listen(1) }
  expect scarred.listen(500) == clean.listen(500)
}

test "a deck that follows the tape player reads the whole song, with no jump" {
  (head, frame_ms) = (each(0, 10_000, 30_000, 1_234_567, 2_397_000, 2_400_000), each(8, 16, 40))
  var cassette = tape.Tape()
  cassette.pay_out(head)

  // At this rate, a sample is a millisecond. It has read the song without a gap up to `reached`.
  var player = Playback(cassette), deck = Deck([], 1000.0), reached = 0.0
  while player.transport != :stopped {
    deck.follow(player.cue())
    for _ in 0..frame_ms {
      _ = deck.next_sample()
      if reached < deck.seconds < reached + 0.002 { reached = deck.seconds }
    }

    player.advance(F64(frame_ms) / 1000.0)
  }

  // The deck lets itself lag by 30 ms.
  expect reached > 23.969
}

// An arrow key on the slider moves by a tenth of a second, and a double click on a scar by about
// two.
test "a short skip in the tape player doesn't bend the note that's playing" {
  var player = Playback(tape.Tape()), deck = Deck(two_notes(), 48_000.0)
  player.play_from(100_000)
  _ = deck.settle_on(player.cue())
  player.advance(0.35)
  player.play_from(player.tape.head() + each(10_000, -10_000, -20_000))
  expect strength(deck.settle_on(player.cue()), 440.0, 48_000) > 0.49
}

test "a harder catch never does less damage" (scar: Scar, more: u8, offset: u16) {
  light = scar.crease()
  place = light.from + Int(offset) % (light.to - light.from)
  hard = Crease { ..light, tension: light.tension + more }
  expect damage_from(hard, place) >= damage_from(light, place)
}

test "a crease on thin tape sounds like one that's as far over the limit on standard" (scar: Scar) {
  standard = scar.crease()
  thin = Crease { ..standard, tension: standard.tension - 20, stock: :thin }
  samples = List.filled_by(43_000, i => F32(noise(i)))
  for seconds in List.filled_by(130, i => F64(i) / 100.0) {
    expect sound_at(samples, [thin], seconds) == sound_at(samples, [standard], seconds)
  }
}

test "between two samples, the level goes in a straight line" {
  expect sound_at([0.0, 1.0, -1.0], [], 0.25 / 32_000.0).is_near(0.25, 1e-9)
  expect sound_at([0.0, 1.0, -1.0], [], 1.75 / 32_000.0).is_near(-0.5, 1e-9)
}

test "a crease crackles even in a rest, and makes a held note drop out" {
  creases = [Crease { from: 0, to: 100_000, tension: 200 }]
  (rest, held) = (List.filled(32_000, F32(0.0)), List.filled(32_000, F32(1.0)))
  moments = List.filled_by(800, i => 0.1 + F64(i) / 1000.0)
  expect moments.any(seconds => sound_at(rest, creases, seconds).abs() > 0.25)

  // The crackle is the same in both, so this leaves just the note.
  levels =
    moments.map(seconds => sound_at(held, creases, seconds) - sound_at(rest, creases, seconds))
  expect levels.any(level => level < 0.2) and levels.any(level => level > 0.9)
}

// A skip is of up to a third of a second either way, and a jump is to anywhere in the song.
type Press = toggle | skip(i16) | jump(u8)

fn Playback.press(edit self, press: Press) {
  match press {
    :toggle => @toggle()
    :skip(length) => @play_from(@tape.head() + length)
    :jump(tenths) => @play_from(Int(tenths) * 10_000)
  }
}

// Each press is followed by up to 15 frames of 16 ms. The deck has three to get up to speed.
test "whatever is pressed, the player sounds at the counter's place and the song's own speed" (
  presses: List<(Press, u8)>,
) {
  var player = Playback(tape.Tape()), deck = Deck([], 1000.0)
  for (press, frames) in presses {
    player.press(press)
    for frame in 0..frames % 16 {
      cue = player.cue()
      deck.follow(cue)
      from = deck.seconds
      for _ in 0..16 { _ = deck.next_sample() }
      if player.transport == :playing and frame >= 3 {
        expect from.is_near(F64(cue.place) / 100_000.0, 0.01)
        expect ((deck.seconds - from) / 0.016).is_near(1.0, 0.005)
      }

      player.advance(0.016)
    }
  }
}
