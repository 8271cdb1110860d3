// How a game goes when its song is slow to load, or can't be played.
import test_tabs { css, wait }
import ./helpers { FakeSpeaker, heard, position, start_game }
import ./speaker { Speaker }

with test_tabs

test "a browser with no sound says so, and the cassette swings"
    with Speaker = FakeSpeaker { can_play: false } {
  tab = start_game()
  tab.key_down("space")
  wait(1s)
  expect tab.is_visible("This browser can't play the song.") and position(tab).0 > 500.0
}

test "a throw waits for a new song, and not for the same one"
    with Speaker = FakeSpeaker { delay: 2s } {
  tab = start_game()
  tab.set_frame_rate(50)
  wait(3s)
  tab.click("Pause")
  tab.click("New song")
  tab.key_down("space")
  wait(1s)
  expect tab.texts(css("#progress span")) == ["0:00.0", "0% in tune", "0 creases"]
  expect tab.texts(css("#advice")) == ["Threading the tape…"] and position(tab) == (400.0, 560.0)
  wait(1550ms)
  expect tab.texts(css("#progress span")) == ["0:00.5", "2% in tune", "0 creases"]
  expect heard().speed > 0.97 and not tab.is_visible("Threading the tape…")
  tab.key_up("space")
  tab.click("Pause")
  tab.click("Start over")
  expect tab.is_visible("Hold Throw to loop the ringed hook.")
  tab.key_down("space")
  wait(550ms)
  expect tab.texts(css("#progress span")) == ["0:00.5", "2% in tune", "0 creases"]
}

type Move = flip_throw | mute | start_over | new_song | linger
type Moves = List<Move> where it.size <= 8

// The test keeps its own time since the latest song was asked for.
test "nothing is played or scored until the song has loaded, and then a held Throw goes" (
  moves: Moves,
) with Speaker = FakeSpeaker { delay: 500ms } {
  tab = start_game()
  tab.set_frame_rate(10)
  var is_down = false, loading_for = 0s
  for move in moves + [:linger] {
    if move is :start_over | :new_song {
      if is_down { tab.key_up("space") }
      tab.click("Pause")
      tab.click(if move == :new_song { "New song" } else { "Start over" })
      if is_down { tab.key_down("space") }
    }

    match move {
      :flip_throw => {
        if is_down { tab.key_up("space") } else { tab.key_down("space") }
        is_down = not is_down
      }
      :mute => tab.click("Mute")
      :new_song => loading_for = 0s
      :start_over | :linger => {}
    }

    wait(200ms)
    loading_for += 200ms
    if loading_for < 500ms {
      expect heard().place == 0 and position(tab) == (400.0, 560.0) and tab.is_visible("0% in tune")
    } else if is_down {
      expect heard().place > 0
    }

    expect tab.is_visible("Threading the tape…") == (loading_for < 500ms)
  }
}
