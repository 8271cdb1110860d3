import test_tabs { BrowserTab, css, wait }
import ./helpers {
  FakeSpeaker, catch_hard, catch_of_157, green_start, has_loop, position, progress, start_game,
}
import ./speaker

with test_tabs, speaker.Speaker = FakeSpeaker {}

table Key | word: Str | is_brake: Bool {
  space   | "space"   | false
  up      | "up"      | false
  s       | "s"       | true
  down    | "down"    | true
}

// A flip presses a key that's up, or lifts one that's down.
type Move = flip(Key) | escape | pause_button | leave_tab
type Moves = List<Move> where it.size <= 10

test "a control is on just while one of its keys is down, paused or not" (moves: Moves) {
  tab = start_game()
  var down = Set<Key>()
  for move in moves {
    match move {
      :flip(key) if down.has(key) => {
        tab.key_up(key.word)
        _ = down.swap_remove(key)
      }
      :flip(key) => {
        tab.key_down(key.word)
        _ = down.add(key)
      }
      :escape => tab.press("escape")
      :pause_button => tab.click("Pause")

      // The page can't hear keys while it's away, so it has to take them all as lifted.
      :leave_tab => {
        tab.hide()
        tab.show()
        expect tab.count(css(".pad.held")) == 0
        for key in down { tab.key_up(key.word) }
        down = Set()
      }
    }

    wait(20ms)
    expect (tab.count(css("#brake.held")) == 1) == down.any(key => key.is_brake)
    expect (tab.count(css("#throw.held")) == 1) == down.any(key => not key.is_brake)
  }
}

test "Space, W and the up arrow all make the same catch" {
  tab = start_game(frame_rate: 50)
  catch_hard(tab, catch_of_157, key: each("w", "space", "up"))
  expect progress(tab) == ["0:02.5", "5% in tune", "1 crease"] and position(tab) == (821.5, 912.3)
  expect tab.texts(css("#advice")) == ["Hard catch! 157 g creased the song at 0:00.9."]
}

fn hold_with(modifier: Str, key: Str) -> BrowserTab {
  tab = start_game(frame_rate: 50)
  tab.key_down(modifier)
  tab.key_down(key)
  wait(1s)
  tab
}

test "a key that's pressed with Ctrl, Alt or Meta works neither control" {
  tab = hold_with(each("ctrl", "alt", "meta"), each("space", "s"))
  expect tab.count(css(".pad.held")) == 0
  expect progress(tab)[0] == "0:00.0" and green_start(tab) == 10.0
}

test "with Shift held, Space still throws" {
  tab = hold_with("shift", "space")
  expect tab.count(css("#throw.held")) == 1 and has_loop(tab)
}

test "with Shift held, S still brakes" {
  tab = hold_with("shift", "s")
  expect tab.count(css("#brake.held")) == 1 and green_start(tab) == 50.0
}
