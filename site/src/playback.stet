// The tape player at the finish. It moves the same tape that crossed the room, by the same rules.
import ./deck { Cue }
import ./tape { Tape }

const rewind_speed = 14.0

pub type Transport = rewinding | playing | stopped

pub type Playback { pub readonly tape: Tape, pub readonly transport: Transport, skips: Int = 0 }

// The player rewinds the cassette that it's given, and then plays it.
pub fn Playback.new(take cassette: Tape) -> Playback {
  claim result.tape.creases == cassette.creases
  claim result.transport == :rewinding and result.tape.head() == cassette.head()

  Playback { tape: cassette, transport: :rewinding }
}

pub fn Playback.speed(self) -> F64 {
  match @transport {
    :rewinding => -rewind_speed
    :playing => 1.0
    :stopped => 0.0
  }
}

// What the deck should play. The scars can be left out, to compare the song without them.
pub fn Playback.cue(self, has_scars: Bool = true) -> Cue {
  claim result.place == @tape.head() and result.skips == @skips
  claim if has_scars { result.creases == @tape.creases } else { result.creases.is_empty() }

  Cue {
    place: @tape.head(),
    speed: @speed(),
    creases: if has_scars { @tape.creases } else { [] },
    skips: @skips,
  }
}

pub fn Playback.advance(edit self, seconds: F64) {
  claim @tape.creases == old @tape.creases

  // Left alone, it rewinds to the very start before it plays, and plays to the very end.
  claim match old @transport {
    :rewinding => @transport == if @tape.head() == 0 { :playing } else { :rewinding }
    :playing => @transport == if @tape.head() == tape.song_length { :stopped } else { :playing }
    :stopped => @transport == :stopped and @tape.head() == old @tape.head()
  }

  // It plays at the song's own speed, so nothing is skipped.
  claim if old @transport == :playing {
    @tape.head() == min(old @tape.head() + tape.length_of(seconds), tape.song_length)
  }

  claim if old @transport == :rewinding {
    @tape.head() == max(old @tape.head() - tape.length_of(rewind_speed * seconds), 0)
  }

  match @transport {
    :rewinding => {
      @seek(@tape.head() - tape.length_of(rewind_speed * seconds))
      if @tape.head() == 0 { @transport = :playing }
    }
    :playing => {
      @seek(@tape.head() + tape.length_of(seconds))
      if @tape.supply == 0 { @transport = :stopped }
    }
    :stopped => {}
  }
}

pub fn Playback.play_from(edit self, place: Int) {
  claim @tape.head() == place.clamp(0, tape.song_length) and @tape.creases == old @tape.creases
  claim @transport == :playing and @skips != old @skips

  @seek(place)
  @skips += 1
  @transport = :playing
}

// Pressing play at the end of the song starts it again.
pub fn Playback.toggle(edit self) {
  claim @tape.creases == old @tape.creases
  claim @transport == if old @transport == :stopped { :playing } else { :stopped }

  spec starts_again = old @transport == :stopped and old @tape.head() == tape.song_length
  claim @tape.head() == if starts_again { 0 } else { old @tape.head() }

  if @transport != :stopped {
    @transport = :stopped
  } else {
    @play_from(if @tape.supply == 0 { 0 } else { @tape.head() })
  }
}

fn Playback.seek(edit self, place: Int) {
  ahead = place.clamp(0, tape.song_length) - @tape.head()
  if ahead >= 0 { @tape.pay_out(ahead) } else { @tape.wind_back(-ahead) }
  @tape.fit_loop(0)
}

// Nothing calls this. It proves that a player that's left alone plays over every place in the song,
// wherever the cassette had got to, and at any rate up to 1,000 frames a second.
pub fn plays_over(take cassette: Tape, place: Int, frame_seconds: F64) -> Bool {
  require 0 <= place < tape.song_length and frame_seconds >= 0.001

  claim result
  claim terminates

  var playback = Playback(cassette)
  while playback.transport == :rewinding {
    invariant playback.transport == :rewinding
      or (playback.transport == :playing and playback.tape.head() == 0)
    decreases playback.tape.head() + if playback.transport == :rewinding { 1 } else { 0 }

    playback.advance(frame_seconds)
  }

  while playback.transport == :playing {
    invariant playback.transport == :playing and playback.tape.head() <= place
    decreases playback.tape.supply

    from = playback.tape.head()
    playback.advance(frame_seconds)
    if from <= place < playback.tape.head() { return true }
  }

  false
}

// What a record shop would write on the case.
pub table condition(crease_count: Int) -> Str {
  0     => "Mint condition"
  1..=2 => "Lightly worn"
  3..=5 => "Well loved"
  else  => "Thoroughly chewed"
}
