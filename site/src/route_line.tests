import test_tabs { BrowserTab, css, wait }
import ./autopilot
import ./helpers { FakeSpeaker, is_inside, measure, play_until, start_game }
import ./speaker

with test_tabs, speaker.Speaker = FakeSpeaker {}

fn place_of(tab: BrowserTab, mark: Str) -> F64 { measure(tab, "#route {mark}", "x") }

// The pencils are at 400, 3250, 6170 and 9200, and the player's door is at 11,990.
test "the route's line has the four pencils and the tape player, and the cassette starts on the first" {
  tab = start_game()
  expect tab.count(css("#route .pencil")) == 4
  expect List.filled_by(4, i => place_of(tab, ".pencil:nth-of-type({i + 1})"))
    == [0.0, 24.6, 49.8, 75.9]
  expect place_of(tab, ".player") == 100.0 and place_of(tab, ".here") == 0.0
}

test "the cassette moves along the route's line, and a drop goes back to its stretch's pencil" {
  set_time_limit(120s)
  tab = start_game()
  run = play_until(tab, autopilot.controls, it => it.hook == 12)
  expect run.body.at.x > 6900.0
  expect place_of(tab, ".here").is_near((run.body.at.x - 400.0) / 115.9, 0.051)
  wait(12s)
  expect place_of(tab, ".here") == 49.8
}

test "the route's line is plain to see on a small phone" {
  set_time_limit(120s)
  (width, height) = each((320, 568), (568, 320))
  tab = start_game(window: (width, height))
  (line, panel) = (tab.bounding_box(css("#route")), tab.bounding_box(css(".hud header")))
  expect line.width > 0.8 * F64(width)
  others = tab.bounding_boxes(css(".hud h1, .strip, #progress span, nav svg"))
  for mark in tab.bounding_boxes(css("#route svg")) {
    expect mark.height >= 10.0 and not others.any(other => other.overlaps(mark))
    expect is_inside(mark, panel)
  }
}
