// Pausing, and each way to carry on. test/controls.py has the window that loses the focus.
import test_tabs { BrowserTab, becomes_true, css, wait }
import ./helpers {
  FakeSpeaker, first_pencil, green_start, has_loop, position, progress, start_game,
}
import ./speaker

with test_tabs, speaker.Speaker = FakeSpeaker {}

test "a pause keeps the swing, which goes on at the next press" {
  tab = start_game()
  tab.key_down("space")
  wait(1s)
  tab.press("escape")
  tab.key_up("space")
  paused_at = position(tab)
  wait(3s)
  expect tab.is_visible("Paused") and position(tab) == paused_at
  tab.key_down("space")
  wait(700ms)
  expect not tab.is_visible("Paused") and has_loop(tab) and position(tab).0 > paused_at.0
}

test "a brake that's held all through a pause is still on afterward" {
  tab = start_game()
  tab.key_down("space")
  wait(750ms)
  tab.key_down("s")
  wait(300ms)
  tab.press("escape")
  tab.key_up("space")
  tab.key_down("space")
  wait(300ms)
  expect green_start(tab) == 50.0 and tab.has_text(css("#pitch"), "In tune")
}

test "leaving the tab pauses the game" {
  tab = start_game()
  tab.key_down("space")
  wait(500ms)
  tab.hide()
  tab.show()
  expect tab.is_visible("Paused")
}

fn carry_on(tab: BrowserTab) {
  if each(true, false) { tab.click("Carry on") } else { tab.press("escape") }
}

test "on a pencil, Carry on or Escape ends a pause and throws nothing" {
  tab = start_game()
  tab.click("Pause")
  expect tab.is_visible("Paused")
  carry_on(tab)
  wait(1s)
  expect not tab.is_visible("Paused") and position(tab) == first_pencil
  expect progress(tab)[0] == "0:00.0"
}

test "in a fall, Carry on or Escape ends a pause and the fall goes on" {
  tab = start_game()
  tab.key_down("space")
  wait(800ms)
  tab.key_up("space")
  wait(100ms)
  tab.press("escape")
  paused_at = position(tab)
  carry_on(tab)
  wait(600ms)
  expect position(tab).1 > paused_at.1 + 100.0 and not has_loop(tab)
}

test "with a loop thrown or held, only Throw ends a pause" {
  tab = start_game()
  tab.key_down("space")
  wait(each(50ms, 1s))
  tab.press("escape")
  tab.key_up("space")
  paused_at = position(tab)
  tab.press("escape")
  wait(1s)
  expect tab.is_visible("Paused") and not tab.is_visible("Carry on") and position(tab) == paused_at
  tab.key_down("space")
  wait(500ms)
  (x, y) = position(tab)
  expect x > paused_at.0 and (x - 800.0).hypot(y - 290.0) < 583.0
  expect tab.count(css(".loop polyline:not([points=''])")) == 2
}

test "an Escape that's held down counts once" {
  tab = start_game()
  for is_paused in [true, false] {
    tab.key_down("escape")
    for _ in 0..3 {
      tab.key_repeat("escape")
      expect tab.is_visible("Paused") == is_paused
    }

    tab.key_up("escape")
  }
}

test "while the cassette is wound in, Carry on or Escape ends a pause" {
  tab = start_game()
  tab.key_down("space")
  wait(500ms)
  tab.key_up("space")
  expect becomes_true(9s, () => tab.is_visible("Dropped! Back to the last pencil."))
  tab.press("escape")
  carry_on(tab)
  wait(2s)
  expect position(tab) == first_pencil
}
