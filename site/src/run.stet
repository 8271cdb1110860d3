// One trip across the room. This joins the cassette, the reel and the tape, a step at a time.
// A rule's number is its number in README.md, and most of their claims are in run/rules.stet.
import math { tau }
import ./body { Body, grams, gravity }
import ./point { Point, eased, point }
import ./reel { Band, Reel }
import ./room { Room }
import ./tape { Crease, Stock, Tape }
import ./tuning { Tuning }

part run/flag, run/loop, run/rules, run/winding

// Steps all have this length, so that the game is the same on every screen.
pub const step_seconds = 0.004

const leap = point(130.0, -40.0)
const seconds_to_give_up = 0.7

pub data Controls { is_holding: Bool = false, is_braking: Bool = false }

// A throw is on its way to a position in `room.hooks`.
pub type Stance = perched | flying | throwing(Int) | swinging | winding(Winding) | home

pub type Run {
  pub readonly room: Room,
  pub readonly tape: Tape,
  pub readonly reel: Reel = Reel {},
  pub readonly tuning: Tuning = Tuning(),
  pub readonly body: Body,
  pub readonly stance: Stance = :perched,

  // The far end of the loop.
  pub readonly tip: Point,

  // In grams. The gauge shows this number, and the tape is strained by it.
  pub readonly tension: Int = 0,

  // These are positions in `room.hooks`, of the latest hook and the latest pencil that were caught.
  pub readonly hook: Int = 0,
  pub readonly pencil: Int = 0,

  pub readonly drops: Int = 0,
  pub readonly seconds: F64 = 0.0,

  latest_catch: HardCatch? = none,

  // Where the latest pencil winds the song back to.
  head_at_pencil: Int = 0,

  seconds_grounded: F64 = 0.0,

  // The press that caught a pencil mustn't also leap off it.
  pub readonly must_let_go: Bool = false,
}
  // Rule 3: the tape creases only over the limit. The gauge has a mark all through a hard catch,
  // and a mark is always over the limit.
  claim if @tape.is_creasing { @tension > @tape.limit() }
  claim if @tension > @tape.limit() { @mark() is some(worst) and worst >= @tension }
  claim if @latest_catch is some(latest) { latest.worst > @tape.limit() }

  // Rule 4: the tape never jumps away from its crease in the middle of a catch.
  claim if @tape.is_creasing and @stance == :swinging { @tape.adjoins_last_crease() }

  // Rule 6: the song is never wound back past the pencil's place, and it's exactly there whenever
  // the cassette sits on the pencil, whether it has just caught it or been dropped since.
  claim 0 <= @head_at_pencil <= @tape.head()
  claim if @stance == :perched { @tape.head() == @head_at_pencil }
  claim if @stance is :winding(winding) {
    winding.to == @head_at_pencil and 0.0 <= winding.progress < 1.0
  }

  // Rule 6: a pencil is never swung from as if it were a lamp, and none is caught twice.
  claim 0 <= @pencil <= @hook < @room.hooks.size and @is_pencil(@pencil)
  claim if @stance == :swinging { not @is_pencil(@hook) and @tip == @room.hooks[@hook].at }
  claim if @stance is :throwing(target) { @pencil < target < @room.hooks.size and @hook <= target }

  // Rule 6: no pencil is used up without winding the song back.
  claim if @is_pencil(@hook) { @hook == @pencil }

  // Rule 5: the reel has a top speed. These rule out NaN too.
  claim 0 <= @tension <= 9999 and 0.0 <= @reel.brake <= 1.0
  claim if @stance is :flying | :throwing(_) | :swinging { 0.0 <= @reel.speed <= reel.top_speed }

spec fn Run.is_pencil(self, hook: Int) -> Bool {
  0 <= hook < @room.hooks.size and @room.hooks[hook].fixture == :pencil
}

spec fn Run.is_in_the_air(self) -> Bool { @stance is :flying | :throwing(_) | :swinging }

// If the tape is creasing, the cassette is swinging, and the head is still at the end of that
// crease.
spec fn Run.is_freshly_strained(self) -> Bool {
  not @tape.is_creasing or (@stance == :swinging and @tape.creases.last()?.to == @tape.head())
}

pub fn Run.new(take room: Room, stock: Stock = :standard) -> Run {
  // Rules 3 and 7: a trip starts on a smooth tape of the kind asked for, with no part in tune.
  claim result.tape.stock == stock
  claim result.tape.head() == 0 and result.tape.creases.is_empty()
  claim every is_marked in result.tuning.is_in_tune { not is_marked }

  start = room.hooks[0].at
  Run { room, tape: Tape(stock), body: Body { at: start }, tip: start }
}

// The hook that the next throw would catch, if there's one in reach.
pub fn Run.target(self) -> Int? {
  if @stance is :winding(_) | :home { return none }
  @room.aim(@body.at, @hook, @stance == :flying and @body.velocity.y > 200.0)
}

// The tensions that the gauge shows in green. The reel works the same on any tape, but on thin tape
// the top of its band would crease, so that part is left out.
pub fn Run.green(self) -> Band {
  // Rule 8: there's always some green to aim for, and none of it is over the limit.
  claim 0.0 < result.low and result.low + 40.0 <= result.high < F64(@tape.limit())

  // It's all within the reel's band, so it plays in tune. On standard tape it's the whole band.
  claim result.low == @reel.band().low and result.high <= @reel.band().high
  claim if @tape.stock == :standard { result == @reel.band() }

  band = @reel.band()
  Band { ..band, high: min(band.high, F64(@tape.limit() - 1)) }
}

// What one step does. Callers use `Run.step`, in run/rules.stet, which claims the rules of it.
fn Run.move_on(edit self, controls: Controls) {
  @seconds += step_seconds
  @reel.work_brake(controls.is_braking, step_seconds)
  @work_loop(controls.is_holding)
  tension = @loop_tension()
  @latest_catch = @catch_after(tension)
  @tension = tension
  @tape.strain(@tension)
  match @stance {
    :perched | :home => @rest()
    :winding(winding) => @wind(winding)
    :flying | :throwing(_) | :swinging => @fly()
  }
}

// Takes the place of a step while the song can't be heard. Only the brake works.
pub fn Run.stand_by(edit self, controls: Controls) {
  claim identical(self, Run { ..old self, reel: Reel { ..old @reel, brake: @reel.brake } })

  @reel.work_brake(controls.is_braking, step_seconds)
}

fn Run.work_loop(edit self, is_holding: Bool) {
  if not is_holding {
    @must_let_go = false
    if @stance is :throwing(_) | :swinging { @stance = :flying }
  } else if @stance is :perched | :flying and not @must_let_go {
    target = @target() else return
    if @stance == :perched { @leap_off() }
    @stance = :throwing(target)
  }
}

// The leap flicks the reel too, so that the song starts at once.
fn Run.leap_off(edit self) {
  @body.velocity = leap
  @reel.speed = 1.0
}

fn Run.fly(edit self) {
  proved require @is_in_the_air() and @is_freshly_strained()

  @body.fall(@room, @pull(), step_seconds)
  @play()
  if @stance == :swinging { @hang() } else { @move_tip() }
  @seconds_grounded = if @body.is_grounded(@room) { @seconds_grounded + step_seconds } else { 0.0 }
  if @room.is_at_player(@body.at) {
    @stance = :home
  } else if @seconds_grounded > seconds_to_give_up {
    @drops += 1
    @start_winding(@pencil, @head_at_pencil, is_rescue: true)
  }
}

// Turns the reel, and pays out the tape that it gives.
fn Run.play(edit self) {
  proved require @is_in_the_air() and @is_freshly_strained()

  claim @has_followed_reel(old @tape.head())
  claim 0 <= @tape.head() - old @tape.head() <= 20_000
  claim @has_scored_fairly(old self)
  claim if @reel.band().has(F64(@tension)) and @tape.supply > 0 {
    reel.is_settling(old @reel.speed, @reel.speed)
  }

  @reel.turn(F64(@tension), step_seconds)
  from = @tape.head()
  @tape.pay_out(tape_per_step(@reel.speed))
  if @reel.pitch() == :in_tune { @tuning.mark(from, @tape.head()) }
  if @tape.supply == 0 { @reel.speed = 0.0 }
}

// How much tape the reel gives in one step.
fn tape_per_step(speed: F64) -> Size {
  proved require 0.0 <= speed <= reel.top_speed

  claim result <= 20_000 and is_step_at(speed, result)

  tape.length_of(speed * step_seconds)
}

fn Run.catch_hook(edit self, hook: Int) {
  proved require @stance == :throwing(hook)
    and @tip == @room.hooks[hook].at
    and not @tape.is_creasing

  if @room.hooks[hook].fixture == :pencil {
    @start_winding(hook, max(@tape.head() - pencil_length, 0), is_rescue: false)
  } else {
    @hook = hook
    @stance = :swinging
  }
}

fn Run.rest(edit self) {
  proved require @stance is :perched | :home

  seat = if @stance == :home { @room.player_door() } else { @room.hooks[@pencil].at }
  @body.at = @body.at.mix(seat, 6.0 * step_seconds)
  @body.lean_to(0.0, step_seconds)
  @body.tilt += @body.spin * step_seconds
  @tip = @body.at
  @fit_loop()
  @reel.speed = 0.0
}
