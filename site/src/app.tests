import test_tabs { css, open_tab, wait }
import ./helpers {
  FakeSpeaker, catch_hard, catch_of_157, catch_of_258, first_pencil, green_start, has_loop, heard,
  is_muted, open_page, position, progress, restart, start_game,
}

with test_tabs, speaker.Speaker = FakeSpeaker {}

test "holding Space swings from the ringed lamp, and letting go gathers the loop in" {
  tab = start_game()
  expect position(tab) == first_pencil and not has_loop(tab)
  expect tab.attribute(css(".target"), "transform") == "translate(800.0 290.0)"
  tab.key_down("space")
  wait(2s)
  (x, y) = position(tab)

  // The loop began 483 mm long, and two seconds of song add 100 mm, less the slack of the leap.
  expect x > 800.0 and 530.0 < (x - 800.0).hypot(y - 290.0) < 583.0 and has_loop(tab)
  tab.key_up("space")
  wait(600ms)
  expect not has_loop(tab)
}

test "a tap that's too short to reach the lamp leaves it ringed, for the next press to catch" {
  tab = start_game()
  tab.key_down("space")
  wait(50ms)
  tab.key_up("space")
  wait(100ms)
  expect tab.count(css(".target")) == 1
  expect tab.attribute(css(".target"), "transform") == "translate(800.0 290.0)"
  tab.key_down("space")
  wait(50ms)
  expect tab.is_visible("Keep holding…")
  wait(200ms)
  expect has_loop(tab)
}

test "the loop stays on its hook until the last key or finger is lifted" {
  tab = start_game()
  tab.key_down("space")
  tab.finger_down(css(".room"), 600.0, 400.0)
  wait(500ms)
  tab.key_up("space")
  wait(600ms)
  expect has_loop(tab)
  tab.cancel_touch()
  wait(600ms)
  expect not has_loop(tab)
}

test "a pause keeps the swing, which goes on at the next press" {
  tab = start_game()
  tab.key_down("space")
  wait(1s)
  tab.press("escape")
  tab.key_up("space")
  paused_at = position(tab)
  wait(3s)
  expect tab.is_visible("Paused") and position(tab) == paused_at
  tab.key_down("space")
  wait(700ms)
  expect not tab.is_visible("Paused") and has_loop(tab) and position(tab).0 > paused_at.0
}

test "a brake that's held all through a pause is still on afterward" {
  tab = start_game()
  tab.key_down("space")
  wait(750ms)
  tab.key_down("s")
  wait(300ms)
  tab.press("escape")
  tab.key_up("space")
  tab.key_down("space")
  wait(300ms)
  expect green_start(tab) == 50.0 and tab.has_text(css("#pitch"), "In tune")
}

test "leaving the tab pauses the game" {
  tab = start_game()
  tab.key_down("space")
  wait(500ms)
  tab.hide()
  tab.show()
  expect tab.is_visible("Paused")
}

test "the song plays as the tape pays out, and stops for a pause" {
  tab = start_game(42)
  expect speaker.Speaker.load.calls.map(call => call.args.seed) == [42] and heard().speed == 0.0
  tab.key_down("space")
  wait(500ms)
  expect heard().speed.is_near(1.0, 0.03) and 47_000 < heard().place < 51_000
  tab.press("escape")
  expect heard().speed == 0.0
}

test "muting silences the song, but the tape still moves" {
  tab = start_game()
  tab.click("Mute")
  tab.key_down("up")
  wait(500ms)
  tab.key_up("up")
  expect heard().speed == 0.0 and heard().place > 47_000
  tab.click("Mute")
  expect heard().speed > 0.9
}

test "the autopilot swings in silence behind the title, and Play starts afresh" {
  tab = open_page()
  expect tab.texts(css("cite")) == ["Borrowed Bus Home"]
  wait(3s)
  expect position(tab).0 > 1000.0 and heard().speed == 0.0
  tab.press("space")
  wait(1s)
  expect position(tab) == first_pencil and tab.is_visible("0% in tune")
}

test "an address with a bad song number still gives a song" {
  tab = open_tab("/?song={each("", "-1", "x", "1000000")}")
  expect tab.is_visible("Play") and speaker.Speaker.load.calls.size == 1
}

test "Space throws the loop, and doesn't press the button that was last clicked" {
  tab = start_game()
  tab.click("Mute")
  tab.press("space")
  expect is_muted(tab)
}

test "starting over gives a fresh copy of the song, and New song gives another" {
  tab = start_game()
  catch_hard(tab, catch_of_258)
  restart(tab, "Start over")
  expect tab.is_visible("0 creases") and tab.is_visible("Borrowed Bus Home")
  expect heard().place == 0 and heard().creases.is_empty() and speaker.Speaker.load.calls.size == 1
  restart(tab, "New song")
  expect not tab.is_visible("Paused") and speaker.Speaker.load.calls[1].args.seed != 1
}

test "nothing that's clicked or pressed at random breaks the page" {
  set_time_limit(120s)
  tab = open_tab("/")
  tab.set_frame_rate(4)
  tab.run_random_steps(30)
}

test "with reduced motion, the cassette behind the title keeps still, and a game plays as usual" {
  set_time_limit(120s)
  tab = open_page()
  tab.set_reduced_motion(true)
  tab.reload()
  tab.set_frame_rate(50)
  wait(5s)
  expect position(tab) == first_pencil
  tab.click("Play")
  catch_hard(tab, catch_of_157)
  expect progress(tab) == ["0:02.5", "5% in tune", "1 crease"] and position(tab) == (821.5, 912.3)
  expect tab.texts(css("#advice")) == ["Hard catch! 157 g creased the song at 0:00.9."]
}
