// Leaning into a swing, and hanging on after the song has run out, when the reel is locked.
import ../autopilot
import ../helpers { first_trip }
import ../routes
import ../song { Seed }

const hold = Controls { is_holding: true }

// Never brakes, and lets go about halfway up each forward swing.
fn swing_until(edit run: Run, is_done: fn(Run) -> Bool) {
  deadline = run.seconds + 60.0
  while not is_done(run) and run.seconds < deadline {
    is_halfway = run.body.velocity.x > 0.0 and run.body.at.x - run.tip.x > 0.5 * run.loop_reach()
    wants_loop = autopilot.controls(run).is_holding
    run.step(Controls {
      is_holding: if run.stance == :swinging { not is_halfway } else { wants_loop },
    })
  }
}

// These are the peg after the last pencil, the plant and the lamp.
test "hanging on in silence leaves no crease, stays below the hook, and can reach the next" {
  hook = each(16, 17, 18)
  var run = first_trip()
  swing_until(edit run, it => it.hook == hook)
  while run.tape.supply > 0 and run.stance == :swinging { run.step(hold) }
  var highest = run.body.at.y
  for _ in 0..90_000 by 4 {
    run.step(hold)
    highest = min(highest, run.body.at.y)
  }

  expect run.tape.creases.size == 0
  expect run.stance == :swinging and run.hook == hook and highest > run.tip.y
  while run.body.at.x > run.tip.x { run.step(hold) }
  swing_until(edit run, it => it.hook != hook)
  expect run.hook == hook + 1 and run.drops == 0
}

// The swing on the peg is a wide one by then, so any limit on leaning would show.
test "while there's song left, the cassette leans into a swing of any size" {
  var run = first_trip()
  swing_until(edit run, it => it.hook == 16)
  while run.tape.supply > 0 { run.step(Controls { is_holding: true, is_braking: true }) }
  expect (run.body.at.x.to_fixed(2), run.body.at.y.to_fixed(2)) == ("10347.86", "897.11")
}

// A loop of any length, in millimeters, that's let go from rest at up to 70 degrees to either side.
data Hang { song: Seed, hook: u8, length: Millimeters, degrees: Degrees, is_braking: Bool }
type Millimeters = Int where 1 <= it <= 1280
type Degrees = Int where -70 <= it <= 70

fn hanging_in_silence(hang: Hang) -> Run {
  room = routes.room_for(each(1, hang.song))
  hooks = List.filled_by(room.hooks.size, i => i).filter(i => room.hooks[i].fixture != :pencil)
  hook = hooks[Int(hang.hook) % hooks.size]
  tip = room.hooks[hook].at

  // Nothing that has been swung ever hangs dead straight.
  angle = (F64(hang.degrees) + 0.1).to_radians()
  var spent = Tape(stock: each(Stock.all))
  spent.pay_out(tape.song_length)
  spent.fit_loop(2000 * hang.length)
  at = tip + point(angle.sin(), angle.cos()) * F64(hang.length)
  Run { room, tape: spent, body: Body { at }, stance: :swinging, tip, hook }
}

// A swing that runs into the furniture without any leaning isn't a gentle one. The loop stretches
// by about 20 mm.
fn has_room(run: Run, degrees: Int) -> Bool {
  angles = List.filled_by(2 * degrees.abs() + 1, i => F64(i - degrees.abs()).to_radians())
  not angles.any(angle => {
    Body { at: run.tip + point(angle.sin(), angle.cos()) * (run.loop_reach() + 20.0) }.is_grounded(
      run.room
    )
  })
}

test "in silence, leaning builds a gentle swing enough to go on, and no further" (hang: Hang) {
  var run = hanging_in_silence(hang), farthest = 0.0
  if not has_room(run, hang.degrees) { return }
  has_room_to_grow = has_room(run, 55)
  for step in 0..15_000 {
    run.step(Controls { is_holding: true, is_braking: hang.is_braking })

    // A long loop may end in a drop, or at the tape player.
    if run.stance != :swinging { return }
    expect run.tape.creases.is_empty() and run.body.at.y > run.tip.y
    if step > 12_500 { farthest = max(farthest, run.body.at.x - run.tip.x) }
  }

  expect farthest > 0.7 * run.loop_reach() or not has_room_to_grow
}
