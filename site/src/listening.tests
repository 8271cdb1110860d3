// How a game goes when its song is slow to load, or can't be played.
import test_tabs { css, wait }
import ./helpers { FakeSpeaker, position, start_game }
import ./speaker { Speaker }

with test_tabs

test "a browser with no sound says so, and the cassette swings"
    with Speaker = FakeSpeaker { can_play: false } {
  tab = start_game()
  tab.key_down("space")
  wait(1s)
  expect tab.is_visible("This browser can't play the song.") and position(tab).0 > 500.0
}
