// What every step of a trip is proved to do, under the numbers of README.md's rules. The code is
// `Run.move_on` in run.stet, where the claims below `Run` say what's true between steps.
// Rules 1, 9, 10 and 12 aren't about a step, and are in tape, playback, camera and shelf.
part of run

pub fn Run.step(edit self, controls: Controls) {
  // Rule 2: damage stays at its exact place in the song.

  // Nothing that happens in the room moves a crease, or takes one away.
  claim every i, before in old @tape.creases {
    @tape.creases[i].from == before.from and @tape.creases[i].to >= before.to
  }

  // Rule 3: the tape creases only when its tension passes the limit.

  // That's the tension of this very step, as the gauge is given it.
  claim if @tension <= @tape.limit() { @tape.creases == old @tape.creases }

  // Over the limit, the song that's in the air beside the brake does crease, and nothing else does.
  claim every place in 0..tape.song_length {
    is_pulled = @tension > @tape.limit() and (old @tape).is_beside_brake(place)
    @tape.is_creased_at(place) == ((old @tape).is_creased_at(place) or is_pulled)
  }

  // The tape never creases without the gauge showing the limit passed.
  claim if @tape.creases != old @tape.creases { @mark() is some(worst) and worst > @tape.limit() }

  // The mark is the worst of this catch alone. Once that's over, it only gets older.
  spec was_in_catch = old @tension > (old @tape).limit()
  claim if @tension > @tape.limit() {
    so_far = if was_in_catch { (old self).mark() else 0 } else { 0 }
    @latest_catch == HardCatch { worst: max(so_far, @tension), steps_since: 0 }
  } else if old @latest_catch is some(before) {
    @latest_catch == HardCatch { ..before, steps_since: before.steps_since + 1 }
  } else {
    @latest_catch is none
  }

  // A trip never changes tape.
  claim @tape.stock == old @tape.stock

  // Rule 4: a hard catch with any song in the loop leaves exactly one crease.

  // A hard catch is one unbroken spell over the limit. Once it's over, its crease never changes.
  claim every i, before in old @tape.creases {
    @tape.creases[i] == before or (was_in_catch and i == old @tape.creases.size - 1)
  }

  // A new catch starts a crease of its own, whatever creases are there already.
  claim if not was_in_catch and (old @tape).is_creased_by(@tension) {
    @tape.creases == old @tape.creases + [(old @tape).fresh_crease(@tension)]
  }

  // While the catch goes on, it makes no second crease. Its one crease follows the head, and keeps
  // the worst tension.
  claim @tape.is_creasing == (old @tape).is_creased_by(@tension)
  claim if old @tape.is_creasing and @tension > @tape.limit() {
    last = old @tape.creases.size - 1
    before = old @tape.creases[last]
    grown = Crease { ..before, to: old @tape.head(), tension: max(before.tension, @tension) }
    @tape.is_creasing and @tape.creases == old @tape.creases[..last] + [grown]
  }

  // So there's one more crease just when a catch starts to make one, and there are never fewer.
  claim @tape.creases.size
    == old @tape.creases.size + if @tape.is_creasing and not old @tape.is_creasing { 1 } else { 0 }

  // Rule 5: the song moves at the reel's speed.

  // The head moves at the speed that the gauge and the speaker are given.
  claim @has_followed_reel(old @tape.head())

  // Only winding takes it back, and it never goes forward by more than 2 cm.
  claim if old @stance is :winding(_) {
    @tape.head() <= old @tape.head()
  } else {
    0 <= @tape.head() - old @tape.head() <= 20_000
  }

  // Once the cassette is home, it stays there, and the song stands still.
  claim if old @stance == :home { @stance == :home and @tape.head() == old @tape.head() }

  // Rule 6: catching a pencil winds the song back exactly five seconds.

  // Catching a pencil sets its place five seconds back, or at the start of the song. Nothing else
  // moves that place, so a drop returns to it.
  claim if @pencil == old @pencil {
    @head_at_pencil == old @head_at_pencil
  } else {
    @pencil > old @pencil and @head_at_pencil == max(@tape.head() - 5 * tape.per_second, 0)
  }

  // Winding starts just when a pencil is caught or a drop is counted.
  claim if old @stance is :winding(_) | :home {
    @pencil == old @pencil and @drops == old @drops
  } else {
    @stance == :home or (@stance is :winding(_)) == (@pencil != old @pencil or @drops != old @drops)
  }

  // Each step takes the winding further, whatever the controls, so it always ends on the pencil.
  claim if old @stance is :winding(before) {
    @stance == :perched
      or (@stance is :winding(after) and after.progress >= before.progress + 0.0026)
  }

  // A loop that reaches its hook catches it.
  claim if @stance is :throwing(target) { @tip != @room.hooks[target].at }

  // A hook is used up only by a loop that has reached it. A drop gives back those since the pencil.
  claim @hook == old @hook
    or @tip == @room.hooks[@hook].at
    or (@drops > old @drops and @hook == @pencil)

  // Rule 7: a part of the song counts as in tune just when it has been played in tune.

  // That goes by the speed that the gauge is given.
  claim @has_scored_fairly(old self)

  // Whatever the gauge says, none is won unless the tape really moves within 3% of 400 micrometers.
  claim every part in 0..tuning.part_count {
    @tuning.is_in_tune[part] == (old @tuning).is_in_tune[part]
      or 388 <= @tape.head() - old @tape.head() <= 412
  }

  // Rule 8: the green brings the song into tune, and never creases the tape.

  // While the needle is in the green and there's song left, the song stays in tune or gets nearer.
  claim if @reel.band().has(F64(@tension)) and @tape.supply > 0 {
    reel.is_settling(old @reel.speed, @reel.speed)
  }

  // Keeping the needle in the green never creases the tape.
  claim if @green().has(F64(@tension)) { @tape.creases == old @tape.creases }

  // Rule 11: a trip's room never changes.
  claim identical(@room, old @room)

  @move_on(controls)
}

// In one step, the head has come from `from` at the reel's speed, to the nearest micrometer, or the
// song has run out. A step at the song's own speed is 400 micrometers.
spec fn Run.has_followed_reel(self, from: Int) -> Bool {
  is_step_at(@reel.speed, @tape.head() - from) or (@tape.supply == 0 and @reel.speed == 0.0)
}

spec fn is_step_at(speed: F64, length: Int) -> Bool {
  opaque

  claim if result and 0.97 <= speed <= 1.03 { 388 <= length <= 412 }

  length.abs() <= tape.song_length and (F64(length) - speed * 400.0).abs() <= 0.51
}

// Since `before`, a part has come to count just if the head passed its middle in tune.
spec fn Run.has_scored_fairly(self, before: Run) -> Bool {
  every part in 0..tuning.part_count {
    is_passed = before.tape.head() <= tuning.middle_of(part) < @tape.head()
    is_earned = is_passed and 0.97 <= @reel.speed <= 1.03
    @tuning.is_in_tune[part] == (before.tuning.is_in_tune[part] or is_earned)
  }
}
