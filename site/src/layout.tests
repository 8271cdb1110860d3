// What the panels and the cards leave in sight, in windows of many sizes.
import test_tabs { BrowserTab, css, wait }
import ./autopilot
import ./helpers {
  FakeSpeaker, always_braking, bring_home, green_start, has_loop, is_in_card,
  is_in_card_above_buttons, is_in_window, open_page, play_until, position, start_game,
}
import ./run { Controls, Run }
import ./speaker { Speaker }

with test_tabs, Speaker = FakeSpeaker {}

// The loop reaches from the cassette to the hook that it holds.
fn expect_clear_view(tab: BrowserTab, window: (Int, Int)) {
  panels = tab.bounding_boxes(css(".panel, .pad, .insert"))
  for box in tab.bounding_boxes(css("#hero, .target, .loop polyline:not([points=''])")) {
    expect is_in_window(box, window) and not panels.any(panel => panel.overlaps(box))
  }
}

test "a falling cassette is in sight all the way to the floor" {
  set_time_limit(120s)
  window = each((1280, 800), (844, 390), (320, 568))
  tab = start_game(window: window, frame_rate: 10)
  tab.key_down("space")
  wait(500ms)
  tab.key_up("space")
  var lowest = 0.0
  for _ in 0..36 {
    expect_clear_view(tab, window)
    lowest = max(lowest, position(tab).1)
    wait(100ms)
  }

  expect lowest > 1550.0
}

// These are on both sides of each size at which the styles change.
const windows: List<(Int, Int)> = [
  (320, 568), (568, 320), (390, 844), (844, 390), (460, 700), (461, 701), (568, 521), (700, 520),
  (701, 521), (701, 701), (768, 1024), (1280, 800), (2560, 1080),
]

// It swings, falls, catches hard, bounces and is dropped, and the window changes as it goes.
test "no panel hides the cassette or its hooks, and the gauge is whole, in any window" {
  set_time_limit(120s)
  Speaker.can_play = each(true, false)
  tab = start_game(window: windows[0], frame_rate: 10)
  for (is_holding, time) in [
    (true, 1000ms),
    (false, 700ms),
    (true, 300ms),
    (true, 1500ms),
    (false, 1500ms),
    (false, 2s),
  ] {
    if is_holding != (tab.count(css("#throw.held")) == 1) {
      if is_holding { tab.key_down("space") } else { tab.key_up("space") }
    }

    wait(time)
    expect_good_windows(tab)
  }
}

test "the pause card hides neither the cassette, its hooks nor the gauge, in any window" {
  set_time_limit(120s)
  tab = start_game(window: windows[0], frame_rate: 10)

  // On the pencil, the card has Carry on too.
  swing = each(0ms, 300ms, 1900ms)
  if swing > 0ms { tab.key_down("space") }
  wait(swing)
  tab.press("escape")
  expect_good_windows(tab)
}

// Song 3's second stretch is a wide gap, and hook 8 is on the far side.
test "no panel hides the cassette or its hooks on the longest loop, across a wide gap" {
  set_time_limit(300s)
  tab = start_game(3, window: (320, 568))
  run = play_until(tab, autopilot.controls, it => it.hook == 8, steps_a_frame: 25)
  expect run.stance == :swinging and run.loop_reach() > 700.0
  tab.key_down("space")
  expect_good_windows(tab)
}

fn expect_good_windows(tab: BrowserTab) {
  for window in windows {
    tab.resize(window.0, window.1)
    expect_clear_view(tab, window)
    panels = tab.bounding_boxes(css(".panel, .pad, .insert"))
    for i, panel in panels {
      expect is_in_window(panel, window) and not panels[..i].any(other => other.overlaps(panel))
    }

    expect not tab.overflows_horizontally(css(".panel, .gauges p:not(.flag)"))
    expect tab.bounding_boxes(css("#gauge, .readings b, #worst")).all(box => box.height >= 12.0)

    // Shrinking the room to a speck would keep it clear of the panels too.
    hero = tab.bounding_box(css("#hero"))
    expect max(hero.width, hero.height) >= 16.0
  }
}

test "the title and the pause are inside a window of any size" {
  set_time_limit(120s)
  tab = open_page(frame_rate: 4)
  if each(false, true) {
    tab.click("Play")
    tab.click("Pause")
  }

  for (width, height) in [
    (1280, 800), (768, 1024), (568, 320), (360, 740), (320, 568), (280, 653),
  ] {
    tab.resize(width, height)
    expect is_in_window(tab.bounding_box(css(".insert")), (width, height))
    expect not tab.overflows_horizontally(css(".insert"))
  }
}

test "on a phone, the controls fit, and two thumbs work them at once" {
  set_time_limit(120s)
  window = each((360, 740), (740, 360))
  tab = start_game(window: window, frame_rate: 10)
  boxes = tab.bounding_boxes(css(".hud header, .gauges, #brake, #throw"))
  for i, box in boxes {
    expect is_in_window(box, window) and not boxes[..i].any(other => other.overlaps(box))
  }

  expect not tab.overflows_horizontally(css(".gauges, .hud header"))
  tab.finger_down(css("#throw"), 30.0, 30.0, finger: 1)
  tab.finger_down(css("#brake"), 30.0, 30.0, finger: 2)
  wait(600ms)
  expect has_loop(tab) and green_start(tab) == 50.0
  tab.finger_up(finger: 2)
  wait(600ms)
  expect has_loop(tab) and green_start(tab) == 10.0
}

test "on a small phone the title opens with its name and Play whole, and the rest can be reached" {
  set_time_limit(120s)
  tab = open_page(window: each((320, 568), (568, 320), (667, 375), (375, 553)), frame_rate: 4)
  wait(500ms)
  expect is_in_card_above_buttons(tab, css("h1")) and tab.texts(css("h1")) == ["Swinging on Side A"]
  expect is_in_card(tab, "Play")
  tab.scroll_by(css(".insert"), 0.0, 1000.0)
  expect is_in_card_above_buttons(tab, css("dd:last-child"))
    and is_in_card_above_buttons(tab, "Thin tape")
  tab.reload()
  tab.press(each("enter", "space"))
  expect tab.is_visible("Hold Throw to loop the ringed hook.")
}

// The first of `buttons` comes just after the switch. This leaves the switch as it was.
fn expect_switch_works(tab: BrowserTab, buttons: [Str]) {
  was_on = tab.is_checked("Thin tape")
  for (width, height) in [(320, 568), (568, 320)] {
    tab.resize(width, height)
    tab.scroll_by(css(".insert"), 0.0, -1000.0)
    expect buttons.all(button => is_in_card(tab, button))
    tab.focus(buttons[0])
    tab.press("shift+tab")
    expect tab.is_focused("Thin tape") and is_in_card_above_buttons(tab, "Thin tape")
    tab.press("space")
    expect tab.is_checked("Thin tape") != was_on

    tab.scroll_by(css(".insert"), 0.0, -1000.0)
    tab.scroll_by(css(".insert"), 0.0, 1000.0)
    expect is_in_card_above_buttons(tab, "Thin tape")
    tab.tap("Thin tape")
    expect tab.is_checked("Thin tape") == was_on
  }
}

test "on a small phone, the tape switch works by touch or by the keys, and the buttons stay whole" {
  set_time_limit(300s)
  tab = open_page(has_touch: true, frame_rate: 4)
  expect_switch_works(tab, ["Play"])
  tab.tap("Thin tape")
  tab.tap("Play")
  _ = bring_home(tab, always_braking)
  expect tab.is_visible("On thin tape") and tab.count(css(".scars button")) > 0
  expect_switch_works(tab, ["Swing again", "New song"])
}

// Catches late, with the brake on, until the tape has eight creases.
fn creasing_eight_times(run: Run) -> Controls {
  steady = autopilot.controls(run)
  if run.tape.creases.size >= 8 { return steady }
  is_waiting = run.stance == :flying and run.body.velocity.y < 230.0
  Controls { is_holding: steady.is_holding and not is_waiting, is_braking: true }
}

test "on a phone, the finish's buttons are whole without scrolling" {
  set_time_limit(300s)
  tab = start_game(window: (320, 568))
  tab.store(:local, "side-a", `{"best":{"percent":0,"creases":0}}`)
  _ = bring_home(tab, creasing_eight_times)
  expect tab.texts(css("dd"))[1] == "8" and tab.is_visible("A new best!")
  for (width, height) in [(844, 390), (320, 568), (568, 320), (390, 844), (701, 521), (1280, 800)] {
    tab.resize(width, height)
    expect is_in_window(tab.bounding_box(css(".insert")), (width, height))
    for button in ["Swing again", "New song", "Shelf"] { expect is_in_card(tab, button) }
    expect is_in_card_above_buttons(tab, css(".best"))
  }
}
