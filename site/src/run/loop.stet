// The loop of tape: how it's thrown and gathered in, how it stretches, and how the cassette leans
// into a swing on it.
part of run

// The loop has two strands, so each millimeter that it spans takes two of tape.
const tape_per_millimeter = 2000.0

// The loop is a damped spring.
const stiffness = 48.0
const damping = 2.8

// The cassette leans into its swing, as a child would, which makes up for what the brake takes.
const lean = 42.0

// A locked reel takes nothing, so then it leans only until its swing would rise to this share of
// the loop's length below the hook. That's 50 degrees to each side.
const locked_swing_depth = 0.64

const throw_speed = 5000.0
const gather_speed = 1500.0

// From the cassette to the far end of the loop.
fn Run.span(self) -> Point { @tip - @body.at }

// How far the loop would reach if it were just taut.
pub fn Run.loop_reach(self) -> F64 { F64(@tape.air) / tape_per_millimeter }

fn Run.loop_tension(self) -> Int {
  stretch = @span().length() - @loop_reach()
  if @stance != :swinging or stretch <= 0.0 { return 0 }
  paying = @reel.speed * F64(tape.per_second) / tape_per_millimeter
  stretching = -@body.velocity.dot(@span().normalize_or_zero()) - paying
  ((stretch * stiffness + stretching * damping) * grams / gravity).round().to_int_clamped(0, 9999)
}

fn Run.pull(self) -> Point {
  if @stance != :swinging { return point(0.0, 0.0) }
  up = @span().normalize_or_zero()
  forward = up.perpendicular()
  may_lean = @tape.supply > 0 or @is_swing_small()
  leaning = if may_lean and @body.velocity.dot(forward) > 0.0 { lean } else { 0.0 }
  up * (F64(@tension) * gravity / grams) + forward * leaning
}

// This goes by how high the cassette's speed and the loop's stretch could carry it, so it gives the
// same answer all through a swing.
fn Run.is_swing_small(self) -> Bool {
  stretch = max(@span().length() - @loop_reach(), 0.0)
  rise = (@body.velocity.length_squared() + stiffness * stretch * stretch) / (2.0 * gravity)
  @body.at.y - rise > @tip.y + locked_swing_depth * @loop_reach()
}

fn Run.hang(edit self) {
  @body.lean_to(@span().x.atan2(-@span().y), step_seconds)

  // The take-up reel gathers any slack.
  if @span().length() < @loop_reach() { @tape.gather(@taut_length()) }
}

// The far end of the loop flies to its hook, or else is gathered in.
fn Run.move_tip(edit self) {
  proved require @stance is :flying | :throwing(_) and not @tape.is_creasing

  if @stance is :throwing(target) {
    hook = @room.hooks[target]
    @tip = toward(@tip, hook.at, throw_speed)
    if @tip == hook.at { @catch_hook(target) }
  } else {
    @tip = toward(@tip, @body.at, gather_speed + @body.velocity.length())
  }

  @fit_loop()
}

fn toward(from: Point, to: Point, speed: F64) -> Point {
  stride = speed * step_seconds
  if (to - from).length() <= stride { to } else { from + (to - from).normalize_or_zero() * stride }
}

fn Run.fit_loop(edit self) {
  proved require not (@tape.is_creasing and @stance == :swinging)

  @tape.fit_loop(@taut_length())
}

// How much tape the loop would need to be just taut.
fn Run.taut_length(self) -> Size {
  (@span().length() * tape_per_millimeter).to_int_clamped(0, tape.total_length)
}
