// Hanging on after the song has run out, when the reel is locked.
import ./autopilot
import ./helpers { first_trip }
import ./run { Controls, Run }

const hold = Controls { is_holding: true }

// Never brakes, and lets go about halfway up each forward swing.
fn swing_until(edit run: Run, is_done: fn(Run) -> Bool) {
  deadline = run.seconds + 60.0
  while not is_done(run) and run.seconds < deadline {
    is_halfway = run.body.velocity.x > 0.0 and run.body.at.x - run.tip.x > 0.5 * run.loop_reach()
    wants_loop = autopilot.controls(run).is_holding
    run.step(Controls {
      is_holding: if run.stance == :swinging { not is_halfway } else { wants_loop },
    })
  }
}

// These are the peg after the last pencil, the plant and the lamp.
test "hanging on in silence leaves no crease, stays below the hook, and can reach the next" {
  hook = each(16, 17, 18)
  var run = first_trip()
  swing_until(edit run, it => it.hook == hook)
  while run.tape.supply > 0 and run.stance == :swinging { run.step(hold) }
  var highest = run.body.at.y
  for _ in 0..90_000 by 4 {
    run.step(hold)
    highest = min(highest, run.body.at.y)
  }

  expect run.tape.creases.size == 0
  expect run.stance == :swinging and run.hook == hook and highest > run.tip.y
  while run.body.at.x > run.tip.x { run.step(hold) }
  swing_until(edit run, it => it.hook != hook)
  expect run.hook == hook + 1 and run.drops == 0
}

// The swing on the peg is a wide one by then, so any limit on leaning would show.
test "while there's song left, the cassette leans into a swing of any size" {
  var run = first_trip()
  swing_until(edit run, it => it.hook == 16)
  while run.tape.supply > 0 { run.step(Controls { is_holding: true, is_braking: true }) }
  expect (run.body.at.x.to_fixed(2), run.body.at.y.to_fixed(2)) == ("10347.86", "897.11")
}
