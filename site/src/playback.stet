// The tape player at the finish. It moves the same tape that crossed the room, by the same rules.
import ./tape { Tape }

const rewind_speed = -14.0

pub type Transport = rewinding | playing | stopped

pub type Playback { pub readonly tape: Tape, pub readonly transport: Transport }

// The player rewinds the cassette that it's given, and then plays it.
pub fn Playback.new(take cassette: Tape) -> Playback {
  claim result.tape.creases == cassette.creases

  Playback { tape: cassette, transport: :rewinding }
}

pub fn Playback.speed(self) -> F64 {
  match @transport {
    :rewinding => rewind_speed
    :playing => 1.0
    :stopped => 0.0
  }
}

pub fn Playback.advance(edit self, seconds: F64) {
  claim @tape.creases == old @tape.creases

  length = (@speed() * seconds * F64(tape.per_second)).round()
  @seek(@tape.head() + length.to_int_clamped(-tape.song_length, tape.song_length))
  if @transport == :rewinding and @tape.head() == 0 { @transport = :playing }
  if @transport == :playing and @tape.supply == 0 { @transport = :stopped }
}

pub fn Playback.play_from(edit self, place: Int) {
  claim @tape.head() == place.clamp(0, tape.song_length) and @tape.creases == old @tape.creases

  @seek(place)
  @transport = :playing
}

// Pressing play at the end of the song starts it again.
pub fn Playback.toggle(edit self) {
  claim @tape.creases == old @tape.creases

  if @transport != :stopped {
    @transport = :stopped
  } else {
    @play_from(if @tape.supply == 0 { 0 } else { @tape.head() })
  }
}

fn Playback.seek(edit self, place: Int) {
  ahead = place.clamp(0, tape.song_length) - @tape.head()
  if ahead >= 0 { @tape.pay_out(ahead) } else { @tape.wind_back(-ahead) }
  @tape.fit_loop(0)
}

// What a record shop would write on the case.
pub table condition(crease_count: Int) -> Str {
  0     => "Mint condition"
  1..=2 => "Lightly worn"
  3..=5 => "Well loved"
  else  => "Thoroughly chewed"
}
