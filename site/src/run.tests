import ./autopilot
import ./helpers { first_pencil, first_trip }
import ./routes
import ./song { Seed }

const hold = Controls { is_holding: true }
const hands_off = Controls {}

fn Run.keep(edit self, controls: Controls, milliseconds: Int) {
  for _ in 0..milliseconds by 4 { @step(controls) }
}

// Lets the autopilot play until `is_done`, or for two minutes.
fn Run.fly_until(edit self, is_done: fn(Run) -> Bool, uses_brake: Bool = true) {
  deadline = @seconds + 120.0
  while not is_done(self) and @seconds < deadline {
    controls = autopilot.controls(self)
    @step(Controls { ..controls, is_braking: controls.is_braking and uses_brake })
  }
}

test "the cassette waits on its pencil until a loop is thrown" {
  var run = first_trip()
  run.keep(Controls { is_braking: true }, 2000)
  expect (run.body.at.x, run.body.at.y) == first_pencil and run.tape == Tape()
  run.keep(hold, 200)
  expect run.stance == :swinging and run.tip == point(800.0, 290.0)
}

test "a steady hand plays the whole song in tune with no creases, but only by using the brake" {
  var braked = first_trip(), unbraked = first_trip()
  braked.fly_until(run => run.stance == :home)
  unbraked.fly_until(run => run.stance == :home, uses_brake: false)
  expect braked.stance == :home and braked.drops == 0 and braked.tape.creases.is_empty()
  expect braked.tuning.percent() == 100
  expect unbraked.tuning.percent() < 85
}

test "a pencil winds back five seconds, and holds the cassette until the next press" {
  var run = first_trip()
  run.fly_until(it => it.stance is :winding(_))
  head = run.tape.head()
  run.keep(hold, 700)
  expect run.reel.pitch() == :rewinding
  run.keep(hold, 3000)
  expect run.stance == :perched and run.pencil == 5 and run.tape.head() == head - 500_000
  run.keep(hands_off, 4)
  run.keep(hold, 200)
  expect run.stance == :swinging and run.hook == 6
}

test "a throw that's let go before it reaches a pencil can be made again" {
  var run = first_trip()
  run.fly_until(it => it.stance == :flying and it.target() == 5)
  run.keep(hold, 60)
  run.keep(hands_off, 40)
  expect run.pencil == 0 and run.target() == 5
  run.keep(hold, 200)
  expect run.pencil == 5
}

test "the cassette spins on every pencil, and not just the first" {
  var run = first_trip()
  pencil = each(5, 10, 15)
  run.fly_until(it => it.pencil == pencil)
  run.keep(hold, 4)
  tilt = run.body.tilt
  run.keep(hold, 1500)
  expect (tilt - run.body.tilt).abs() > 2.9 * tau
}

test "catching a long fall creases the moment that was playing" {
  var run = first_trip()
  run.keep(hold, 1000)
  run.keep(hands_off, 500)
  run.keep(Controls { is_braking: true }, 200)
  head = run.tape.head()
  run.keep(Controls { is_holding: true, is_braking: true }, 600)
  [crease] = run.tape.creases[..] else panic("there should be one crease")
  expect crease.from < head + 20_000 and head < crease.to <= run.tape.head()
}

test "a drop goes back to the last pencil, and to the place in the song that was there" {
  var run = first_trip()
  run.fly_until(it => it.stance == :perched and it.pencil == 5)
  head = run.tape.head()
  run.keep(hands_off, 4)
  run.keep(hold, 500)
  run.keep(hands_off, 9000)
  expect run.drops == 1 and run.stance == :perched and run.tape.head() == head
  expect (run.body.at - point(3250.0, 560.0)).length() < 1.0
}

// However a person has fumbled, the rules hold at every step, and they can still get home.
test "any play keeps the rules" (song: Seed, moves: List<(Controls, u8)>) {
  var run = Run(routes.room_for(each(1, song)))
  for (controls, length) in moves {
    for _ in 0..Int(length) * 2 {
      (head, creases) = (run.tape.head(), run.tape.creases.size)
      run.step(controls)
      expect run.body.at.is_finite() and run.loop_reach() < run.room.width
      expect run.tape.creases.size == creases or run.tension > 130

      // The song moves at the reel's speed, until it comes to its end.
      moved = F64(run.tape.head() - head)
      expect moved.is_near(run.reel.speed * 400.0, 0.51) or run.tape.supply == 0
    }
  }

  run.fly_until(it => it.stance == :home)
  expect run.stance == :home
}

// Each try is how many steps to hold for, how many to fall for, and whether to catch with the
// brake.
type Tries = List<(u8, u8, Bool)> where it.size <= 6

// Steps the game, and keeps its own record of the catches from the gauge and the tape counter.
fn Run.watch(edit self, controls: Controls, steps: Int, edit catches: List<Crease>) {
  limit = if @tape.stock == :thin { 110 } else { 130 }
  for _ in 0..steps {
    (was_hard, head) = (@tension > limit, @tape.head())
    @step(controls)
    if @tension > limit {
      if not was_hard {
        catches.push(Crease { from: head - 35_000, to: head, tension: 0, stock: @tape.stock })
      }

      edit latest = catches[catches.size - 1]
      latest.to = head
      latest.tension = max(latest.tension, @tension)
    }

    expect @tape.creases == catches
  }
}

test "however a stretch is retried, each spell over the limit is one crease" (tries: Tries) {
  var run = first_trip(stock: each(Stock.all)), catches = List<Crease>()
  for (held, fallen, is_braking) in tries {
    run.watch(hold, 200 + Int(held), edit catches)
    run.watch(hands_off, 70 + Int(fallen) / 2, edit catches)
    run.watch(Controls { is_holding: true, is_braking }, 225, edit catches)
    while run.stance != :perched { run.watch(hands_off, 100, edit catches) }
  }
}

// Random presses seldom get as far as a pencil. So in each of these the autopilot plays for up to
// ten seconds, and then the person holds these controls for up to four.
data Fumble { after: u8, controls: Controls, length: u8 }
type Fumbles = List<Fumble> where it.size <= 8

// Plays song 1 and another with these fumbles, and shows `see` the run before and after each step.
fn play_with(song: Seed, fumbles: [Fumble], see: fn(Run, Run)) {
  var run = Run(routes.room_for(each(1, song)))
  for fumble in fumbles {
    for step in -10 * Int(fumble.after)..4 * Int(fumble.length) {
      before = run
      run.step(if step < 0 { autopilot.controls(run) } else { fumble.controls })
      see(before, run)
    }
  }
}

test "the cassette sits five seconds before where it caught its pencil" (
  song: Seed,
  fumbles: Fumbles,
) {
  var place = 0
  play_with(song, fumbles, (before, run) => {
    if before.stance is not :winding(_) and run.stance is :winding(winding) {
      expect winding.is_rescue == (run.drops == before.drops + 1)
      if not winding.is_rescue { place = max(run.tape.head() - 500_000, 0) }
    }

    if run.stance == :perched { expect run.tape.head() == place }
  })
}

// The tape counter alone can't judge a step of just 388 or 412 micrometers, which may be rounded.
test "the score agrees with how fast the tape counter passed each part" (
  song: Seed,
  fumbles: Fumbles,
) {
  var surely = Set<Int>(), perhaps = Set<Int>()
  play_with(song, fumbles, (before, run) => {
    (from, to) = (before.tape.head(), run.tape.head())
    part = from / 25_000
    if from <= part * 25_000 + 12_500 < to {
      if 388 < to - from < 412 { _ = surely.add(part) }
      if 388 <= to - from <= 412 { _ = perhaps.add(part) }
      expect surely.size * 100 / 96 <= run.tuning.percent() <= perhaps.size * 100 / 96
    } else {
      expect run.tuning == before.tuning
    }
  })
}

// The top speed is only there as a limit, and shouldn't change how the game feels.
test "no play comes near the reel's top speed" (song: Seed, fumbles: Fumbles) {
  play_with(song, fumbles, (_, run) => { expect run.reel.speed < reel.top_speed / 2.0 })
}

test "a drop takes 0.7 seconds on the ground, so a bounce isn't one" (
  song: Seed,
  fumbles: Fumbles,
) {
  var steps_down = 0
  play_with(song, fumbles, (before, run) => {
    is_down = before.stance is :flying | :throwing(_) | :swinging and run.body.is_grounded(run.room)
    steps_down = if is_down { steps_down + 1 } else { 0 }
    expect run.drops == before.drops + if steps_down == 175 { 1 } else { 0 }
  })
}

// Each time that a hook is let go, this compares a tap of Throw with keeping both hands off.
test "a throw that never lands changes nothing about the next" (
  song: Seed,
  fumbles: Fumbles,
  length: u8,
) {
  play_with(song, fumbles, (before, run) => {
    if before.stance != :swinging or run.stance != :flying { return }
    var tapped = run, untouched = run
    for step in 0..200 {
      tapped.step(Controls { is_holding: 100 <= step < 100 + Int(length) / 8 })
      untouched.step(hands_off)
      if tapped.stance is :swinging | :winding(_) | :home { return }
    }

    expect tapped.body == untouched.body and tapped.target() == untouched.target()
  })
}

// The claims add up three figures. This ties the one for the air to the loop that's drawn.
test "the tape in the air is as long as the loop, which stretches only on a hook" (
  song: Seed,
  fumbles: Fumbles,
) {
  play_with(song, fumbles, (before, run) => {
    stretch = 2.0 * (run.tip - run.body.at).length() - F64(run.tape.air) / 1000.0
    if before.stance == :swinging and run.stance != :flying {
      expect stretch > -0.01 or run.tape.is_creasing
    } else {
      expect stretch.is_near(0.0, 0.01)
    }
  })
}

// Leaves out the creases and the mark, which are all that the kind of tape should change.
fn Run.has_same_swing(self, other: Run) -> Bool {
  Run { ..self, tape: other.tape, latest_catch: other.latest_catch } == other
    and (@tape.supply, @tape.air) == (other.tape.supply, other.tape.air)
}

test "the same presses swing thin tape just as they do standard" (song: Seed, fumbles: Fumbles) {
  room = routes.room_for(each(1, song))
  var standard = Run(room), thin = Run(room, stock: :thin)
  for fumble in fumbles {
    for step in -10 * Int(fumble.after)..4 * Int(fumble.length) {
      controls = if step < 0 { autopilot.controls(standard) } else { fumble.controls }
      standard.step(controls)
      thin.step(controls)
      expect thin.has_same_swing(standard)
    }
  }
}

// Sitting on one of the four pencils, with this much of the song left.
fn perched(song: Seed, number: Int, left: Size) -> Run {
  room = routes.room_for(song)
  pencil =
    List.filled_by(room.hooks.size, i => i).filter(i => room.hooks[i].fixture == :pencil)[number]
  at = room.hooks[pencil].at
  var spent = Tape()
  spent.pay_out(tape.song_length - left)
  spent.fit_loop(0)
  Run {
    room,
    tape: spent,
    body: Body { at },
    tip: at,
    hook: pencil,
    pencil,
    head_at_pencil: spent.head(),
  }
}

// A pencil leaves at least five seconds.
test "in every room, each stretch can be crossed with five seconds of song" {
  set_time_limit(120s)
  for song in 1..routes.route_count + 2 {
    for number in 1..4 {
      var run = perched(song, number, 500_000)
      run.fly_until(it => it.stance is :winding(_) | :home)
      expect run.stance is :winding(_) | :home and run.drops == 0 and run.tape.supply == 0
    }
  }
}

test "a drop with five seconds left goes back to its pencil at 0:19.0" {
  var run = perched(each(2..6), each(1..4), 500_000)
  pencil = run.pencil
  run.keep(hold, 1000)
  run.keep(hands_off, 12_000)
  expect run.drops == 1 and run.stance == :perched and run.pencil == pencil
  expect run.tape.head() == 1_900_000 and (run.body.at - run.room.hooks[pencil].at).length() < 1.0
}

type SongLeft = Int where 0 <= it <= 2_400_000

test "from any pencil, with any song left, the tape player can be reached" (
  song: Seed,
  number: u8,
  left: SongLeft,
) {
  var run = perched(song, number % 4, left)
  run.fly_until(it => it.stance == :home)
  expect run.stance == :home
}
