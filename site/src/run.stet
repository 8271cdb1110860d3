// One trip across the room. This joins the cassette, the reel and the tape, a step at a time.
import math { tau }
import ./body { Body, grams, gravity }
import ./point { Point, eased, point }
import ./reel { Band, Reel }
import ./room { Room }
import ./tape { Crease, Stock, Tape }
import ./tuning { Tuning }

part run/flag, run/loop, run/winding

// Steps all have this length, so that the game is the same on every screen.
pub const step_seconds = 0.004

const leap = point(130.0, -40.0)
const seconds_to_give_up = 0.7

pub data Controls { is_holding: Bool = false, is_braking: Bool = false }

// A throw is on its way to a position in `room.hooks`.
pub type Stance = perched | flying | throwing(Int) | swinging | winding(Winding) | home

pub type Run {
  pub readonly room: Room,
  pub readonly tape: Tape,
  pub readonly reel: Reel = Reel {},
  pub readonly tuning: Tuning = Tuning(),
  pub readonly body: Body,
  pub readonly stance: Stance = :perched,

  // The far end of the loop.
  pub readonly tip: Point,

  // In grams. The gauge shows this number, and the tape is strained by it.
  pub readonly tension: Int = 0,

  // These are positions in `room.hooks`, of the latest hook and the latest pencil that were caught.
  pub readonly hook: Int = 0,
  pub readonly pencil: Int = 0,

  pub readonly drops: Int = 0,
  pub readonly seconds: F64 = 0.0,

  latest_catch: HardCatch? = none,

  // Where the latest pencil winds the song back to.
  head_at_pencil: Int = 0,

  seconds_grounded: F64 = 0.0,

  // The press that caught a pencil mustn't also leap off it.
  pub readonly must_let_go: Bool = false,
}
  claim if @tape.is_creasing { @tension > @tape.limit() }

  // The gauge has a mark all through a hard catch, and a mark is always over the limit.
  claim if @tension > @tape.limit() { @mark() is some(worst) and worst >= @tension }
  claim if @latest_catch is some(latest) { latest.worst > @tape.limit() }

  // The tape never jumps away from its crease in the middle of a catch.
  claim if @tape.is_creasing and @stance == :swinging { @tape.adjoins_last_crease() }

  // The song is never wound back past the pencil's place, and it's exactly there whenever the
  // cassette sits on the pencil, whether it has just caught it or been dropped since.
  claim 0 <= @head_at_pencil <= @tape.head()
  claim if @stance == :perched { @tape.head() == @head_at_pencil }
  claim if @stance is :winding(winding) {
    winding.to == @head_at_pencil and 0.0 <= winding.progress < 1.0
  }

  // A pencil is never swung from as if it were a lamp, and none is caught twice.
  claim 0 <= @pencil <= @hook < @room.hooks.size and @is_pencil(@pencil)
  claim if @stance == :swinging { not @is_pencil(@hook) and @tip == @room.hooks[@hook].at }
  claim if @stance is :throwing(target) { @pencil < target < @room.hooks.size and @hook <= target }

  // No pencil is used up without winding the song back.
  claim if @is_pencil(@hook) { @hook == @pencil }

  // These rule out NaN too.
  claim 0 <= @tension <= 9999 and 0.0 <= @reel.brake <= 1.0
  claim if @stance is :flying | :throwing(_) | :swinging { 0.0 <= @reel.speed <= reel.top_speed }

spec fn Run.is_pencil(self, hook: Int) -> Bool {
  0 <= hook < @room.hooks.size and @room.hooks[hook].fixture == :pencil
}

spec fn Run.is_in_the_air(self) -> Bool { @stance is :flying | :throwing(_) | :swinging }

// If the tape is creasing, the cassette is swinging, and the head is still at the end of that
// crease.
spec fn Run.is_freshly_strained(self) -> Bool {
  not @tape.is_creasing or (@stance == :swinging and @tape.creases.last()?.to == @tape.head())
}

// In one step, the head has come from `from` at the reel's speed, to the nearest micrometer, or the
// song has run out. A step at the song's own speed is 400 micrometers.
spec fn Run.has_followed_reel(self, from: Int) -> Bool {
  is_step_at(@reel.speed, @tape.head() - from) or (@tape.supply == 0 and @reel.speed == 0.0)
}

spec fn is_step_at(speed: F64, length: Int) -> Bool {
  opaque

  claim if result and 0.97 <= speed <= 1.03 { 388 <= length <= 412 }

  length.abs() <= tape.song_length and (F64(length) - speed * 400.0).abs() <= 0.51
}

// Since `before`, a part has come to count just if the head passed its middle in tune.
spec fn Run.has_scored_fairly(self, before: Run) -> Bool {
  every part in 0..tuning.part_count {
    is_passed = before.tape.head() <= tuning.middle_of(part) < @tape.head()
    is_earned = is_passed and 0.97 <= @reel.speed <= 1.03
    @tuning.is_in_tune[part] == (before.tuning.is_in_tune[part] or is_earned)
  }
}

pub fn Run.new(take room: Room, stock: Stock = :standard) -> Run {
  claim result.tape.stock == stock
  claim result.tape.head() == 0 and result.tape.creases.is_empty()
  claim every is_marked in result.tuning.is_in_tune { not is_marked }

  start = room.hooks[0].at
  Run { room, tape: Tape(stock), body: Body { at: start }, tip: start }
}

// The hook that the next throw would catch, if there's one in reach.
pub fn Run.target(self) -> Int? {
  if @stance is :winding(_) | :home { return none }
  @room.aim(@body.at, @hook, @stance == :flying and @body.velocity.y > 200.0)
}

// The tensions that the gauge shows in green. The reel works the same on any tape, but on thin tape
// the top of its band would crease, so that part is left out.
pub fn Run.green(self) -> Band {
  // There's always some green to aim for, and none of it is over the limit.
  claim 0.0 < result.low and result.low + 40.0 <= result.high < F64(@tape.limit())

  // It's all within the reel's band, so it plays in tune. On standard tape it's the whole band.
  claim result.low == @reel.band().low and result.high <= @reel.band().high
  claim if @tape.stock == :standard { result == @reel.band() }

  band = @reel.band()
  Band { ..band, high: min(band.high, F64(@tape.limit() - 1)) }
}

pub fn Run.step(edit self, controls: Controls) {
  claim identical(@room, old @room) and @tape.stock == old @tape.stock

  // The tape only creases in a step whose tension, as the gauge is given it, is over the limit.
  claim if @tension <= @tape.limit() { @tape.creases == old @tape.creases }

  // In such a step, the song that's in the air beside the brake does crease, and nothing else does.
  claim every place in 0..tape.song_length {
    is_pulled = @tension > @tape.limit() and (old @tape).is_beside_brake(place)
    @tape.is_creased_at(place) == ((old @tape).is_creased_at(place) or is_pulled)
  }

  // Nothing that happens in the room moves a crease, or takes one away.
  claim @tape.creases.size >= old @tape.creases.size
  claim every i, before in old @tape.creases {
    @tape.creases[i].from == before.from and @tape.creases[i].to >= before.to
  }

  // A hard catch is one unbroken spell over the limit. Once it's over, its crease never changes.
  spec was_in_catch = old @tension > (old @tape).limit()
  claim every i, before in old @tape.creases {
    @tape.creases[i] == before or (was_in_catch and i == old @tape.creases.size - 1)
  }

  // A new catch starts a crease of its own, whatever creases are there already.
  claim if not was_in_catch and (old @tape).is_creased_by(@tension) {
    @tape.creases == old @tape.creases + [(old @tape).fresh_crease(@tension)]
  }

  // While the catch goes on, it makes no second crease. Its one crease follows the head, and keeps
  // the worst tension.
  claim @tape.is_creasing == (old @tape).is_creased_by(@tension)
  claim if old @tape.is_creasing and @tension > @tape.limit() {
    last = old @tape.creases.size - 1
    before = old @tape.creases[last]
    grown = Crease { ..before, to: old @tape.head(), tension: max(before.tension, @tension) }
    @tape.is_creasing and @tape.creases == old @tape.creases[..last] + [grown]
  }

  claim @tape.creases.size
    == old @tape.creases.size + if @tape.is_creasing and not old @tape.is_creasing { 1 } else { 0 }

  // The tape never creases without the gauge showing the limit passed.
  claim if @tape.creases != old @tape.creases { @mark() is some(worst) and worst > @tape.limit() }

  // The mark is the worst of this catch alone. Once that's over, it only gets older.
  claim if @tension > @tape.limit() {
    so_far = if was_in_catch { (old self).mark() else 0 } else { 0 }
    @latest_catch == HardCatch { worst: max(so_far, @tension), steps_since: 0 }
  } else if old @latest_catch is some(before) {
    @latest_catch == HardCatch { ..before, steps_since: before.steps_since + 1 }
  } else {
    @latest_catch is none
  }

  // The head moves at the speed that the gauge and the speaker are given.
  claim @has_followed_reel(old @tape.head())

  // Only winding takes it back, and it never goes forward by more than 2 cm.
  claim if old @stance is :winding(_) {
    @tape.head() <= old @tape.head()
  } else {
    0 <= @tape.head() - old @tape.head() <= 20_000
  }

  claim if old @stance == :home { @stance == :home and @tape.head() == old @tape.head() }

  // While the needle is in the green and there's song left, the song stays in tune or gets nearer.
  claim if @reel.band().has(F64(@tension)) and @tape.supply > 0 {
    reel.is_settling(old @reel.speed, @reel.speed)
  }

  // Keeping the needle in the green never creases the tape.
  claim if @green().has(F64(@tension)) { @tape.creases == old @tape.creases }

  // A part of the song counts as in tune just when it has been played in tune. So whatever the
  // gauge says, none is won unless the tape really moves within 3% of 400 micrometers.
  claim @has_scored_fairly(old self)
  claim every part in 0..tuning.part_count {
    @tuning.is_in_tune[part] == (old @tuning).is_in_tune[part]
      or 388 <= @tape.head() - old @tape.head() <= 412
  }

  // Catching a pencil sets its place five seconds back, or at the start of the song. Nothing else
  // moves that place, so a drop returns to it.
  claim if @pencil == old @pencil {
    @head_at_pencil == old @head_at_pencil
  } else {
    @pencil > old @pencil and @head_at_pencil == max(@tape.head() - 5 * tape.per_second, 0)
  }

  // A loop that reaches its hook catches it.
  claim if @stance is :throwing(target) { @tip != @room.hooks[target].at }

  // A hook is used up only by a loop that has reached it. A drop gives back those since the pencil.
  claim @hook == old @hook
    or @tip == @room.hooks[@hook].at
    or (@drops > old @drops and @hook == @pencil)

  // Winding starts just when a pencil is caught or a drop is counted.
  claim if old @stance is :winding(_) | :home {
    @pencil == old @pencil and @drops == old @drops
  } else {
    @stance == :home or (@stance is :winding(_)) == (@pencil != old @pencil or @drops != old @drops)
  }

  // Each step takes it further, whatever the controls, so it always ends on the pencil.
  claim if old @stance is :winding(before) {
    @stance == :perched
      or (@stance is :winding(after) and after.progress >= before.progress + 0.0026)
  }

  @seconds += step_seconds
  @reel.work_brake(controls.is_braking, step_seconds)
  @work_loop(controls.is_holding)
  tension = @loop_tension()
  @latest_catch = @catch_after(tension)
  @tension = tension
  @tape.strain(@tension)
  match @stance {
    :perched | :home => @rest()
    :winding(winding) => @wind(winding)
    :flying | :throwing(_) | :swinging => @fly()
  }
}

// Takes the place of a step while the song can't be heard. Only the brake works.
pub fn Run.stand_by(edit self, controls: Controls) {
  claim identical(self, Run { ..old self, reel: Reel { ..old @reel, brake: @reel.brake } })

  @reel.work_brake(controls.is_braking, step_seconds)
}

fn Run.work_loop(edit self, is_holding: Bool) {
  if not is_holding {
    @must_let_go = false
    if @stance is :throwing(_) | :swinging { @stance = :flying }
  } else if @stance is :perched | :flying and not @must_let_go {
    target = @target() else return
    if @stance == :perched { @leap_off() }
    @stance = :throwing(target)
  }
}

// The leap flicks the reel too, so that the song starts at once.
fn Run.leap_off(edit self) {
  @body.velocity = leap
  @reel.speed = 1.0
}

fn Run.fly(edit self) {
  proved require @is_in_the_air() and @is_freshly_strained()

  @body.fall(@room, @pull(), step_seconds)
  @play()
  if @stance == :swinging { @hang() } else { @move_tip() }
  @seconds_grounded = if @body.is_grounded(@room) { @seconds_grounded + step_seconds } else { 0.0 }
  if @room.is_at_player(@body.at) {
    @stance = :home
  } else if @seconds_grounded > seconds_to_give_up {
    @drops += 1
    @start_winding(@pencil, @head_at_pencil, is_rescue: true)
  }
}

// Turns the reel, and pays out the tape that it gives.
fn Run.play(edit self) {
  proved require @is_in_the_air() and @is_freshly_strained()

  claim @has_followed_reel(old @tape.head())
  claim 0 <= @tape.head() - old @tape.head() <= 20_000
  claim @has_scored_fairly(old self)
  claim if @reel.band().has(F64(@tension)) and @tape.supply > 0 {
    reel.is_settling(old @reel.speed, @reel.speed)
  }

  @reel.turn(F64(@tension), step_seconds)
  from = @tape.head()
  @tape.pay_out(step_length(@reel.speed))
  if @reel.pitch() == :in_tune { @tuning.mark(from, @tape.head()) }
  if @tape.supply == 0 { @reel.speed = 0.0 }
}

// How much tape the reel gives in one step.
fn step_length(speed: F64) -> Size {
  proved require 0.0 <= speed <= reel.top_speed

  claim result <= 20_000 and is_step_at(speed, result)

  tape.length_of(speed * step_seconds)
}

fn Run.catch_hook(edit self, hook: Int) {
  proved require @stance == :throwing(hook)
    and @tip == @room.hooks[hook].at
    and not @tape.is_creasing

  if @room.hooks[hook].fixture == :pencil {
    @start_winding(hook, max(@tape.head() - pencil_length, 0), is_rescue: false)
  } else {
    @hook = hook
    @stance = :swinging
  }
}

fn Run.rest(edit self) {
  proved require @stance is :perched | :home

  seat = if @stance == :home { @room.player_door() } else { @room.hooks[@pencil].at }
  @body.at = @body.at.mix(seat, 6.0 * step_seconds)
  @body.lean_to(0.0, step_seconds)
  @body.tilt += @body.spin * step_seconds
  @tip = @body.at
  @fit_loop()
  @reel.speed = 0.0
}
