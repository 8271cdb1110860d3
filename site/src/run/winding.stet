// A pencil draws the cassette in and winds the song back, once it's caught or after a drop.
part of run

// A pencil winds back this much of the song.
pub const pencil_length = 5 * tape.per_second

const winding_seconds = 1.5

// A pencil is drawing the cassette in from `start`, and winding the head back from `from` to `to`.
pub data Winding { start: Body, from: Int, to: Int, is_rescue: Bool, progress: F64 = 0.0 }

fn Run.start_winding(edit self, pencil: Int, to: Int, is_rescue: Bool = false) {
  proved require @is_pencil(pencil) and 0 <= to <= @tape.head()

  @stance = :winding(Winding { start: @body, from: @tape.head(), to, is_rescue })
  @pencil = pencil
  @hook = pencil
  @head_at_pencil = to
  @seconds_grounded = 0.0
  @must_let_go = true
}

fn Run.wind(edit self, winding: Winding) {
  proved require identical(@stance, :winding(winding))

  claim @has_followed_reel(old @tape.head())

  progress = min(winding.progress + step_seconds / winding_seconds, 1.0)
  share = eased(progress)
  pencil = @room.hooks[@pencil].at

  // The cassette keeps a little of its speed at first, so that it curves in.
  drift = winding.start.velocity * (progress * winding_seconds * (1.0 - progress).powi(4))
  @body = Body {
    at: winding.start.at.mix(pencil, eased(progress * 1.6)) + drift,
    tilt: (winding.start.tilt.floor_mod(tau) + 3.0 * tau) * (1.0 - share),
  }

  @tip = if winding.is_rescue { @body.at } else { pencil }
  @fit_loop()

  left =
    (F64(winding.from - winding.to) * (1.0 - share)).round().to_int_clamped(0, tape.song_length)
  length = max(@tape.head() - winding.to - left, 0)
  @tape.wind_back(length)
  @reel.speed = -F64(length) / (step_seconds * F64(tape.per_second))
  @stance = if progress < 1.0 { :winding(Winding { ..winding, progress }) } else { :perched }
}
