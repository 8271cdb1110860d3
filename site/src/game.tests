// The cassette behind the title, and starting a game afresh.
import test_tabs { css, wait }
import ./helpers {
  FakeSpeaker, catch_hard, catch_of_157, catch_of_258, first_pencil, heard, open_page, position,
  progress, restart, start_game,
}
import ./speaker

with test_tabs, speaker.Speaker = FakeSpeaker {}

test "the autopilot swings in silence behind the title, and Play starts afresh" {
  tab = open_page()
  expect tab.texts(css("cite")) == ["Borrowed Bus Home"]
  wait(3s)
  expect position(tab).0 > 1000.0 and heard().speed == 0.0
  tab.press("space")
  wait(1s)
  expect position(tab) == first_pencil and tab.is_visible("0% in tune")
}

test "with reduced motion, the cassette behind the title keeps still, and a game plays as usual" {
  set_time_limit(120s)
  tab = open_page()
  tab.set_reduced_motion(true)
  tab.reload()
  tab.set_frame_rate(50)
  wait(5s)
  expect position(tab) == first_pencil
  tab.click("Play")
  catch_hard(tab, catch_of_157)
  expect progress(tab) == ["0:02.5", "5% in tune", "1 crease"] and position(tab) == (821.5, 912.3)
  expect tab.texts(css("#advice")) == ["Hard catch! 157 g creased the song at 0:00.9."]
}

test "starting over gives a fresh copy of the song, and New song gives another" {
  tab = start_game()
  catch_hard(tab, catch_of_258)
  restart(tab, "Start over")
  expect tab.is_visible("0 creases") and tab.is_visible("Borrowed Bus Home")
  expect heard().place == 0 and heard().creases.is_empty() and speaker.Speaker.load.calls.size == 1
  restart(tab, "New song")
  expect not tab.is_visible("Paused") and speaker.Speaker.load.calls[1].args.seed != 1
}
