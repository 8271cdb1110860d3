import ./autopilot
import ./run { Controls }

test "someone who's still holding on at a pencil is told to let go" {
  var run = Run()
  while run.pencil == 0 { run.step(autopilot.controls(run)) }
  expect advice(run) == "The pencil winds the song back for another stretch."
  for _ in 0..500 { run.step(Controls { is_holding: true }) }
  expect advice(run) == "Let go, and then hold Throw again."
  run.step(Controls {})
  expect advice(run) == "Hold Throw to loop the ringed hook."
}

test "someone who never brakes is told when the song runs out" {
  var run = Run()
  while run.tape.supply > 0 and run.seconds < 60.0 {
    run.step(Controls { ..autopilot.controls(run), is_braking: false })
  }

  expect advice(run) == "The song has run out, so the reel is locked. Go gently."
}
