// What the speaker is told, and how a game goes when its song is slow to load or can't be played.
import test_tabs { css, wait }
import ./helpers {
  FakeSpeaker, first_pencil, green_start, heard, position, progress, restart, start_game,
}
import ./speaker { Speaker }

with test_tabs, Speaker = FakeSpeaker {}

test "the song plays as the tape pays out, and stops for a pause" {
  tab = start_game(42)
  expect speaker.Speaker.load.calls.map(call => call.args.seed) == [42] and heard().speed == 0.0
  tab.key_down("space")
  wait(500ms)
  expect heard().speed.is_near(1.0, 0.03) and 47_000 < heard().place < 51_000
  tab.press("escape")
  expect heard().speed == 0.0
}

test "muting silences the song, but the tape still moves" {
  tab = start_game()
  tab.click("Mute")
  tab.key_down("up")
  wait(500ms)
  tab.key_up("up")
  expect heard().speed == 0.0 and heard().place > 47_000
  tab.click("Mute")
  expect heard().speed > 0.9
}

test "a browser with no sound says so, and the cassette swings" {
  Speaker.can_play = false
  tab = start_game()
  tab.key_down("space")
  wait(1s)
  expect tab.is_visible("This browser can't play the song.") and position(tab).0 > 500.0
}

test "a throw waits for a new song, and not for the same one" {
  tab = start_game(frame_rate: 50)
  tab.click("Pause")
  Speaker.is_busy = true
  tab.click("New song")
  tab.key_down("space")
  wait(1s)
  expect progress(tab) == ["0:00.0", "0% in tune", "0 creases"]
  expect tab.texts(css("#advice")) == ["Threading the tape…"] and position(tab) == first_pencil
  wait(1s)
  Speaker.is_busy = false
  wait(550ms)
  expect progress(tab) == ["0:00.5", "2% in tune", "0 creases"]
  expect heard().speed > 0.97 and not tab.is_visible("Threading the tape…")
  tab.key_up("space")
  tab.click("Pause")
  Speaker.is_busy = true
  tab.click("Start over")
  expect tab.is_visible("Hold Throw to loop the ringed hook.")
  tab.key_down("space")
  wait(550ms)
  expect progress(tab) == ["0:00.5", "2% in tune", "0 creases"]
}

type Move = flip_throw | mute | start_over | new_song | finish_loading
type Moves = List<Move> where it.size <= 8

test "nothing is played or scored until the song has loaded, and then a held Throw goes" (
  moves: Moves,
) {
  Speaker.is_busy = true
  tab = start_game(frame_rate: 10)
  var is_down = false
  for move in moves {
    match move {
      :flip_throw => {
        if is_down { tab.key_up("space") } else { tab.key_down("space") }
        is_down = not is_down
      }
      :mute => tab.click("Mute")
      :start_over | :new_song => {
        if is_down { tab.key_up("space") }
        is_down = false
        if move == :new_song { Speaker.is_busy = true }
        restart(tab, if move == :new_song { "New song" } else { "Start over" })
      }
      :finish_loading => Speaker.is_busy = false
    }

    wait(200ms)
    expect tab.is_visible("Threading the tape…") == Speaker.is_busy
    if Speaker.is_busy {
      expect heard().place == 0 and position(tab) == first_pencil and tab.is_visible("0% in tune")
    } else if is_down {
      expect heard().place > 0
    }
  }
}

test "a game that's waiting goes ahead once it's plain that the song can't be played" {
  Speaker.is_busy = true
  tab = start_game()
  tab.key_down("space")
  tab.key_down("s")
  wait(1s)
  expect position(tab) == first_pencil and green_start(tab) == 50.0
  Speaker.can_play = false
  Speaker.is_busy = false
  wait(1s)
  expect tab.is_visible("This browser can't play the song.") and position(tab).0 > 500.0
}
