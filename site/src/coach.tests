import test_tabs { becomes_true, css, wait }
import ./autopilot
import ./helpers {
  FakeSpeaker, catch_hard, catch_of_157, catch_of_258, first_trip, heard, play_until, start_game,
  wait_for_pencil,
}
import ./run { Controls }
import ./speaker { Speaker }

test "someone who's still holding on at a pencil is told to let go" {
  var run = first_trip()
  while run.pencil == 0 { run.step(autopilot.controls(run)) }
  expect advice(run) == "The pencil winds the song back for another stretch."
  for _ in 0..500 { run.step(Controls { is_holding: true }) }
  expect advice(run) == "Let go, and then hold Throw again."
  run.step(Controls {})
  expect advice(run) == "Hold Throw to loop the ringed hook."
}

test "someone who never brakes is told when the song runs out" {
  var run = first_trip()
  while run.tape.supply > 0 and run.seconds < 60.0 {
    run.step(Controls { ..autopilot.controls(run), is_braking: false })
  }

  expect advice(run) == "The song has run out, so the reel is locked. Go gently."
}

// Each move is which controls to hold, and for how many steps.
type Moves = List<(Controls, u8)> where it.size <= 12

test "the coach asks for a throw only at a ringed hook, and else says so" (moves: Moves) {
  var run = first_trip()
  for (controls, length) in moves {
    for _ in 0..Int(length) * 2 {
      run.step(controls)
      line = advice(run) else continue
      if line.starts_with("Hold Throw") { expect run.target() is not none }
      if line == "No hook in reach." { expect run.target() is none }
    }
  }
}

test "the coach calls the last swing, even after a crease and a drop"
    with test_tabs, Speaker = FakeSpeaker {} {
  set_time_limit(120s)
  tab = start_game(frame_rate: 50)
  catch_hard(tab, catch_of_157)
  wait_for_pencil(tab)
  _ = play_until(
    tab,
    autopilot.controls,
    it => it.hook == it.room.hooks.size - 1,
    steps_a_frame: 25,
  )
  expect tab.texts(css("#advice")) == ["One last swing, and let go into the tape player!"]
}

test "the first swing is coached, and following the words reaches the second hook"
    with test_tabs, Speaker = FakeSpeaker {} {
  tab = start_game()
  expect tab.is_visible("Hold Throw to loop the ringed hook.")
  tab.key_down("space")
  expect becomes_true(2s, () => tab.is_visible("Hold Brake through the dip to stay in tune."))
  tab.key_down("s")
  expect becomes_true(2s, () => tab.is_visible("Let go as you rise!"))
  expect tab.count(css(".quaver.pitch-in_tune")) > 0
  wait(300ms)
  tab.key_up("s")
  tab.key_up("space")
  wait(300ms)
  expect tab.is_visible("Hold Throw again to catch the next one.")
  expect tab.attribute(css(".target"), "transform") == "translate(1400.0 380.0)"
  tab.key_down("space")
  wait(1s)
  expect tab.attribute(css(".target"), "transform") == "translate(2000.0 470.0)"
}

test "a fall with no hook ringed is told that there's none in reach"
    with test_tabs, Speaker = FakeSpeaker {} {
  tab = start_game(frame_rate: 50)
  tab.key_down("space")
  wait(500ms)
  tab.key_up("space")
  wait(2s)
  expect tab.count(css(".target")) == 0
  expect tab.texts(css("#advice")) == ["No hook in reach."]
}

test "a hard catch and a drop are each explained" with test_tabs, Speaker = FakeSpeaker {} {
  tab = start_game()
  catch_hard(tab, catch_of_258)
  [crease] = heard().creases[..] else panic("there should be one crease")
  expect crease.from / 10_000 == 14
  expect tab.is_visible("Hard catch! {crease.tension} g creased the song at 0:01.4.")
  expect becomes_true(9s, () => tab.is_visible("Dropped! Back to the last pencil."))
  wait(500ms)
  expect heard().speed < 0.0 and tab.has_text(css("#pitch"), "Rewinding")
}
