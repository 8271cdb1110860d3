import test_tabs { css }
import ./autopilot
import ./helpers {
  FakeSpeaker, catch_hard, catch_of_157, first_trip, play_until, start_game, wait_for_pencil,
}
import ./run { Controls }
import ./speaker { Speaker }

test "someone who's still holding on at a pencil is told to let go" {
  var run = first_trip()
  while run.pencil == 0 { run.step(autopilot.controls(run)) }
  expect advice(run) == "The pencil winds the song back for another stretch."
  for _ in 0..500 { run.step(Controls { is_holding: true }) }
  expect advice(run) == "Let go, and then hold Throw again."
  run.step(Controls {})
  expect advice(run) == "Hold Throw to loop the ringed hook."
}

test "someone who never brakes is told when the song runs out" {
  var run = first_trip()
  while run.tape.supply > 0 and run.seconds < 60.0 {
    run.step(Controls { ..autopilot.controls(run), is_braking: false })
  }

  expect advice(run) == "The song has run out, so the reel is locked. Go gently."
}

// Each move is which controls to hold, and for how many steps.
type Moves = List<(Controls, u8)> where it.size <= 12

test "the coach asks for a throw only at a ringed hook, and else says so" (moves: Moves) {
  var run = first_trip()
  for (controls, length) in moves {
    for _ in 0..Int(length) * 2 {
      run.step(controls)
      line = advice(run) else continue
      if line.starts_with("Hold Throw") { expect run.target() is not none }
      if line == "No hook in reach." { expect run.target() is none }
    }
  }
}

test "the coach calls the last swing, even after a crease and a drop"
    with test_tabs, Speaker = FakeSpeaker {} {
  set_time_limit(120s)
  tab = start_game(frame_rate: 50)
  catch_hard(tab, catch_of_157)
  wait_for_pencil(tab)
  _ = play_until(
    tab,
    autopilot.controls,
    it => it.hook == it.room.hooks.size - 1,
    steps_a_frame: 25,
  )
  expect tab.texts(css("#advice")) == ["One last swing, and let go into the tape player!"]
}
