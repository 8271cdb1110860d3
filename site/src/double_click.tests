// The half second after a button, in which a mouse or a finger can't leap off a pencil.
import test_tabs { BrowserTab, becomes_true, css, wait }
import ./autopilot
import ./helpers {
  FakeSpeaker, bring_home, first_pencil, green_start, open_page, position, restart, start_game,
}
import ./speaker { Speaker }

with test_tabs, Speaker = FakeSpeaker {}

// Goes on from the title until this button has been showing for a second.
fn go_as_far_as(tab: BrowserTab, button: Str) {
  if button != "Play" { tab.click("Play") }
  if button == "Swing again" { _ = bring_home(tab, autopilot.controls) }
  if button is "Start over" | "Carry on" { tab.click("Pause") }
  wait(1s)
}

// Both presses are at the button's place, whatever is there by then.
fn expect_double_press_throws_nothing(tab: BrowserTab, button: Str, is_finger: Bool) {
  go_as_far_as(tab, button)
  box = tab.bounding_box(button)
  (x, y) = (box.x + box.width / 2.0, box.y + box.height / 2.0)
  tab.set_frame_rate(50)
  tab.point_at(css("main"), x, y)
  for _ in 0..2 {
    if is_finger { tab.finger_down(css("main"), x, y) } else { tab.pointer_down() }
    wait(80ms)
    if is_finger { tab.finger_up() } else { tab.pointer_up() }
    wait(80ms)
  }

  tab.set_frame_rate(10)
  for _ in 0..20 {
    wait(500ms)
    expect tab.texts(css("#advice")) == ["Hold Throw to loop the ringed hook."]
  }

  expect position(tab) == first_pencil and tab.is_visible("0:00.0") and not tab.is_visible("Paused")
}

test "a double click on a button leaves the cassette on its pencil" {
  set_time_limit(300s)
  button = each("Play", "Start over", "Carry on", "Swing again")
  expect_double_press_throws_nothing(open_page(frame_rate: 10), button, false)
}

test "a double tap on a button leaves the cassette on its pencil" {
  set_time_limit(120s)
  button = each("Play", "Start over", "Carry on")
  expect_double_press_throws_nothing(open_page(window: (390, 844), frame_rate: 10), button, true)
}

fn press_on_room(tab: BrowserTab) {
  tab.hover(css(".room"))
  tab.pointer_down()
}

test "after a button, a mouse that's held throws in half a second, and a key throws at once" {
  tab = start_game(frame_rate: 50)
  wait(1s)
  restart(tab, "Start over")
  wait(200ms)
  is_key = each(false, true)
  if is_key { tab.key_down("space") } else { press_on_room(tab) }
  wait(40ms)
  expect (position(tab) != first_pencil) == is_key
  wait(160ms)
  expect (position(tab) != first_pencil) == is_key
  wait(200ms)
  expect position(tab) != first_pencil
}

test "in mid-air, a press just after Carry on throws at once" {
  tab = start_game(frame_rate: 50)
  tab.key_down("space")
  wait(800ms)
  tab.key_up("space")
  wait(100ms)
  tab.click("Pause")
  expect tab.count(css(".target")) == 1
  tab.click("Carry on")
  wait(100ms)
  expect tab.is_visible("Hold Throw again to catch the next one.")
  press_on_room(tab)
  wait(20ms)
  expect tab.is_visible("Keep holding…")
}

type WayIn = play | enter_on_play | shelf | start_over | new_song | carry_on | escape

fn come_in_by(tab: BrowserTab, way: WayIn) {
  if way is :start_over | :new_song | :carry_on | :escape { go_as_far_as(tab, "Carry on") }
  match way {
    :play => tab.click("Play")
    :enter_on_play => tab.press("enter")
    :shelf => {
      tab.store(:local, "side-a", `{"best":{"percent":56,"creases":8}}`)
      tab.click("Shelf")
      tab.click(css("#shelf li button"))
    }
    :start_over => tab.click("Start over")
    :new_song => tab.click("New song")
    :carry_on => tab.click("Carry on")
    :escape => tab.press("escape")
  }
}

test "however a game begins or goes on, only a button makes a mouse's Throw wait half a second" {
  way = each(WayIn.all)
  target = each("space", ".room", "#throw")
  (down, up) = each((0ms, 80ms), (160ms, 480ms), (400ms, 560ms), (560ms, 640ms))
  goes_at = if way == :escape or target == "space" { down } else { max(down, 500ms) }
  tab = open_page(frame_rate: 25)
  come_in_by(tab, way)
  for tick in 0..9 {
    now = 80ms * tick
    expect (position(tab) != first_pencil) == (goes_at < min(now, up))
    if now == down and target == "space" {
      tab.key_down("space")
    } else if now == down {
      tab.hover(css(target))
      tab.pointer_down()
    } else if now == up {
      if target == "space" { tab.key_up("space") } else { tab.pointer_up() }
    }

    wait(80ms)
  }
}

test "each button has a full half second of its own, which runs on through a pause" {
  tab = start_game(frame_rate: 25)
  wait(400ms)
  tab.click("Pause")
  tab.click("Carry on")
  wait(200ms)
  tab.press("escape")
  wait(200ms)
  press_on_room(tab)
  wait(80ms)
  expect position(tab) == first_pencil and not tab.is_visible("Paused")
  wait(80ms)
  expect position(tab) != first_pencil
}

test "just after a button, a key still throws beside a mouse that's held, and the Brake pad works" {
  tab = start_game(frame_rate: 25)
  is_braking = each(false, true)
  tab.hover(css(if is_braking { "#brake" } else { ".room" }))
  tab.pointer_down()
  wait(400ms)
  expect green_start(tab) == if is_braking { 50.0 } else { 10.0 }
  expect position(tab) == first_pencil
  tab.key_down("space")
  wait(40ms)
  expect position(tab) != first_pencil
}

test "a press that's held past the half second waits for the song to load, and then throws" {
  Speaker.is_busy = true
  tab = start_game(frame_rate: 25)
  press_on_room(tab)
  wait(1s)
  expect position(tab) == first_pencil
  Speaker.is_busy = false
  wait(200ms)
  expect position(tab) != first_pencil
}

test "a press that was held as the pencil began to wind has to be let go, even after Carry on" {
  tab = start_game(frame_rate: 25)
  tab.key_down("space")
  wait(80ms)
  tab.key_up("space")
  expect becomes_true(9s, () => tab.is_visible("No hook in reach."))
  press_on_room(tab)
  expect becomes_true(9s, () => tab.is_visible("Dropped! Back to the last pencil."))
  wait(2s)
  tab.press("escape")
  tab.press_in("Carry on", "enter")
  wait(1s)
  expect position(tab) == first_pencil and tab.is_visible("Let go, and then hold Throw again.")
}
