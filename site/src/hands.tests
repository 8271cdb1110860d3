// What keys, a mouse and fingers do to Throw and Brake. test/controls.py has a mouse's other
// buttons.
import test_tabs { BrowserTab, css, wait }
import ./helpers {
  FakeSpeaker, catch_hard, catch_of_157, first_pencil, green_start, has_loop, is_muted, position,
  progress, start_game,
}
import ./speaker

with test_tabs, speaker.Speaker = FakeSpeaker {}

test "holding Space swings from the ringed lamp, and letting go gathers the loop in" {
  tab = start_game()
  expect position(tab) == first_pencil and not has_loop(tab)
  expect tab.attribute(css(".target"), "transform") == "translate(800.0 290.0)"
  tab.key_down("space")
  wait(2s)
  (x, y) = position(tab)

  // The loop began 483 mm long, and two seconds of song add 100 mm, less the slack of the leap.
  expect x > 800.0 and 530.0 < (x - 800.0).hypot(y - 290.0) < 583.0 and has_loop(tab)
  tab.key_up("space")
  wait(600ms)
  expect not has_loop(tab)
}

test "a tap that's too short to reach the lamp leaves it ringed, for the next press to catch" {
  tab = start_game()
  tab.key_down("space")
  wait(50ms)
  tab.key_up("space")
  wait(100ms)
  expect tab.count(css(".target")) == 1
  expect tab.attribute(css(".target"), "transform") == "translate(800.0 290.0)"
  tab.key_down("space")
  wait(50ms)
  expect tab.is_visible("Keep holding…")
  wait(200ms)
  expect has_loop(tab)
}

test "the loop stays on its hook until the last key or finger is lifted" {
  tab = start_game()
  tab.key_down("space")
  tab.finger_down(css(".room"), 600.0, 400.0)
  wait(500ms)
  tab.key_up("space")
  wait(600ms)
  expect has_loop(tab)
  tab.cancel_touch()
  wait(600ms)
  expect not has_loop(tab)
}

test "Space throws the loop, and doesn't press the button that was last clicked" {
  tab = start_game()
  tab.click("Mute")
  tab.press("space")
  expect is_muted(tab)
}

table Key | word: Str | is_brake: Bool {
  space   | "space"   | false
  up      | "up"      | false
  s       | "s"       | true
  down    | "down"    | true
}

// A flip presses a key that's up, or lifts one that's down.
type Move = flip(Key) | escape | pause_button | leave_tab
type Moves = List<Move> where it.size <= 10

test "a control is on just while one of its keys is down, paused or not" (moves: Moves) {
  tab = start_game()
  var down = Set<Key>()
  for move in moves {
    match move {
      :flip(key) if down.has(key) => {
        tab.key_up(key.word)
        _ = down.swap_remove(key)
      }
      :flip(key) => {
        tab.key_down(key.word)
        _ = down.add(key)
      }
      :escape => tab.press("escape")
      :pause_button => tab.click("Pause")

      // The page can't hear keys while it's away, so it has to take them all as lifted.
      :leave_tab => {
        tab.hide()
        tab.show()
        expect tab.count(css(".pad.held")) == 0
        for key in down { tab.key_up(key.word) }
        down = Set()
      }
    }

    wait(20ms)
    expect (tab.count(css("#brake.held")) == 1) == down.any(key => key.is_brake)
    expect (tab.count(css("#throw.held")) == 1) == down.any(key => not key.is_brake)
  }
}

test "Space, W and the up arrow all make the same catch" {
  tab = start_game(frame_rate: 50)
  catch_hard(tab, catch_of_157, key: each("w", "space", "up"))
  expect progress(tab) == ["0:02.5", "5% in tune", "1 crease"] and position(tab) == (821.5, 912.3)
  expect tab.texts(css("#advice")) == ["Hard catch! 157 g creased the song at 0:00.9."]
}

fn hold_with(modifier: Str, key: Str) -> BrowserTab {
  tab = start_game(frame_rate: 50)
  tab.key_down(modifier)
  tab.key_down(key)
  wait(1s)
  tab
}

test "a key that's pressed with Ctrl, Alt or Meta works neither control" {
  tab = hold_with(each("ctrl", "alt", "meta"), each("space", "s"))
  expect tab.count(css(".pad.held")) == 0
  expect progress(tab)[0] == "0:00.0" and green_start(tab) == 10.0
}

test "with Shift held, Space still throws" {
  tab = hold_with("shift", "space")
  expect tab.count(css("#throw.held")) == 1 and has_loop(tab)
}

test "with Shift held, S still brakes" {
  tab = hold_with("shift", "s")
  expect tab.count(css("#brake.held")) == 1 and green_start(tab) == 50.0
}
