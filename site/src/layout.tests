// What the panels leave in sight, in windows of many sizes.
import test_tabs { BrowserTab, css, wait }
import ./autopilot
import ./helpers { FakeSpeaker, is_in_window, play_until, position, start_game }
import ./speaker { Speaker }

with test_tabs, Speaker = FakeSpeaker {}

// The loop reaches from the cassette to the hook that it holds.
fn expect_clear_view(tab: BrowserTab, window: (Int, Int)) {
  panels = tab.bounding_boxes(css(".panel, .pad, .insert"))
  for box in tab.bounding_boxes(css("#hero, .target, .loop polyline:not([points=''])")) {
    expect is_in_window(box, window) and not panels.any(panel => panel.overlaps(box))
  }
}

test "a falling cassette is in sight all the way to the floor" {
  set_time_limit(120s)
  window = each((1280, 800), (844, 390), (320, 568))
  tab = start_game(window: window, frame_rate: 10)
  tab.key_down("space")
  wait(500ms)
  tab.key_up("space")
  var lowest = 0.0
  for _ in 0..36 {
    expect_clear_view(tab, window)
    lowest = max(lowest, position(tab).1)
    wait(100ms)
  }

  expect lowest > 1550.0
}

// These are on both sides of each size at which the styles change.
const windows: List<(Int, Int)> = [
  (320, 568), (568, 320), (390, 844), (844, 390), (460, 700), (461, 701), (568, 521), (700, 520),
  (701, 521), (701, 701), (768, 1024), (1280, 800), (2560, 1080),
]

// It swings, falls, catches hard, bounces and is dropped, and the window changes as it goes.
test "no panel hides the cassette or its hooks, and the gauge is whole, in any window" {
  set_time_limit(120s)
  Speaker.can_play = each(true, false)
  tab = start_game(window: windows[0], frame_rate: 10)
  for (is_holding, time) in [
    (true, 1000ms),
    (false, 700ms),
    (true, 300ms),
    (true, 1500ms),
    (false, 1500ms),
    (false, 2s),
  ] {
    if is_holding != (tab.count(css("#throw.held")) == 1) {
      if is_holding { tab.key_down("space") } else { tab.key_up("space") }
    }

    wait(time)
    expect_good_windows(tab)
  }
}

test "nor does the pause card" {
  set_time_limit(120s)
  tab = start_game(window: windows[0], frame_rate: 10)

  // On the pencil, the card has Carry on too.
  swing = each(0ms, 300ms, 1900ms)
  if swing > 0ms { tab.key_down("space") }
  wait(swing)
  tab.press("escape")
  expect_good_windows(tab)
}

// Song 3's second stretch is a wide gap, and hook 8 is on the far side.
test "nor do they on the longest loop, across a wide gap" {
  set_time_limit(300s)
  tab = start_game(3, window: (320, 568))
  run = play_until(tab, autopilot.controls, it => it.hook == 8, steps_a_frame: 25)
  expect run.stance == :swinging and run.loop_reach() > 700.0
  tab.key_down("space")
  expect_good_windows(tab)
}

fn expect_good_windows(tab: BrowserTab) {
  for window in windows {
    tab.resize(window.0, window.1)
    expect_clear_view(tab, window)
    panels = tab.bounding_boxes(css(".panel, .pad, .insert"))
    for i, panel in panels {
      expect is_in_window(panel, window) and not panels[..i].any(other => other.overlaps(panel))
    }

    expect not tab.overflows_horizontally(css(".panel, .gauges p:not(.flag)"))
    expect tab.bounding_boxes(css("#gauge, .readings b, #worst")).all(box => box.height >= 12.0)

    // Shrinking the room to a speck would keep it clear of the panels too.
    hero = tab.bounding_box(css("#hero"))
    expect max(hero.width, hero.height) >= 16.0
  }
}
