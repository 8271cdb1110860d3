import test_tabs { css, wait }
import ./helpers { FakeSpeaker, start_game }
import ./speaker

with test_tabs, speaker.Speaker = FakeSpeaker {}

table Key | word: Str | is_brake: Bool {
  space   | "space"   | false
  up      | "up"      | false
  s       | "s"       | true
  down    | "down"    | true
}

// A flip presses a key that's up, or lifts one that's down.
type Move = flip(Key) | escape | pause_button | leave_tab
type Moves = List<Move> where it.size <= 10

test "a control is on just while one of its keys is down, paused or not" (moves: Moves) {
  tab = start_game()
  var down = Set<Key>()
  for move in moves {
    match move {
      :flip(key) if down.has(key) => {
        tab.key_up(key.word)
        _ = down.swap_remove(key)
      }
      :flip(key) => {
        tab.key_down(key.word)
        _ = down.add(key)
      }
      :escape => tab.press("escape")
      :pause_button => tab.click("Pause")

      // The page can't hear keys while it's away, so it has to take them all as lifted.
      :leave_tab => {
        tab.hide()
        tab.show()
        expect tab.count(css(".pad.held")) == 0
        for key in down { tab.key_up(key.word) }
        down = Set()
      }
    }

    wait(20ms)
    expect (tab.count(css("#brake.held")) == 1) == down.any(key => key.is_brake)
    expect (tab.count(css("#throw.held")) == 1) == down.any(key => not key.is_brake)
  }
}
