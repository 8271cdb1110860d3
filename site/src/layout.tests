// What the panels leave in sight, in windows of many sizes.
import test_tabs { BoundingBox, BrowserTab, css, wait }
import ./helpers { FakeSpeaker, position, start_game }
import ./speaker

with test_tabs, speaker.Speaker = FakeSpeaker {}

fn start_in(window: (Int, Int)) -> BrowserTab {
  tab = start_game()
  tab.set_frame_rate(10)
  tab.resize(window.0, window.1)
  wait(100ms)
  tab
}

fn is_inside(box: BoundingBox, window: (Int, Int)) -> Bool {
  0.0 <= box.x <= F64(window.0) - box.width and 0.0 <= box.y <= F64(window.1) - box.height
}

// The loop reaches from the cassette to the hook that it holds.
fn expect_clear_view(tab: BrowserTab, window: (Int, Int)) {
  panels = tab.bounding_boxes(css(".panel, .pad, .insert"))
  for box in tab.bounding_boxes(css("#hero, .target, .loop polyline:not([points=''])")) {
    expect is_inside(box, window) and not panels.any(panel => panel.overlaps(box))
  }
}

test "a falling cassette is in sight all the way to the floor" {
  set_time_limit(120s)
  window = each((1280, 800), (844, 390), (320, 568))
  tab = start_in(window)
  tab.key_down("space")
  wait(500ms)
  tab.key_up("space")
  wait(2s)
  var lowest = 0.0
  for _ in 0..10 {
    expect_clear_view(tab, window)
    lowest = max(lowest, position(tab).1)
    wait(100ms)
  }

  expect lowest > 1550.0
}
