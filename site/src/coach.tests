import ./autopilot
import ./helpers { first_trip }
import ./run { Controls }

test "someone who's still holding on at a pencil is told to let go" {
  var run = first_trip()
  while run.pencil == 0 { run.step(autopilot.controls(run)) }
  expect advice(run) == "The pencil winds the song back for another stretch."
  for _ in 0..500 { run.step(Controls { is_holding: true }) }
  expect advice(run) == "Let go, and then hold Throw again."
  run.step(Controls {})
  expect advice(run) == "Hold Throw to loop the ringed hook."
}

test "someone who never brakes is told when the song runs out" {
  var run = first_trip()
  while run.tape.supply > 0 and run.seconds < 60.0 {
    run.step(Controls { ..autopilot.controls(run), is_braking: false })
  }

  expect advice(run) == "The song has run out, so the reel is locked. Go gently."
}

// Each move is which controls to hold, and for how many steps.
type Moves = List<(Controls, u8)> where it.size <= 12

test "the coach asks for a throw only at a ringed hook, and else says so" (moves: Moves) {
  var run = first_trip()
  for (controls, length) in moves {
    for _ in 0..Int(length) * 2 {
      run.step(controls)
      line = advice(run) else continue
      if line.starts_with("Hold Throw") { expect run.target() is not none }
      if line == "No hook in reach." { expect run.target() is none }
    }
  }
}
