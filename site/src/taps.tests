// Tapping buttons while other fingers are down.
import test_tabs { BrowserTab, css, wait }
import ./helpers {
  FakeSpeaker, always_braking, bring_home, first_pencil, green_start, heard, is_muted, open_page,
  position, progress, start_game,
}
import ./speaker

with test_tabs, speaker.Speaker = FakeSpeaker {}

const thumb = 1
const forefinger = 2

fn touch(tab: BrowserTab, target: Str, finger: Int) {
  box = tab.bounding_box(target)
  tab.finger_down(target, box.width / 2.0, box.height / 2.0, finger: finger)
}

fn tap(tab: BrowserTab, target: Str) {
  touch(tab, target, forefinger)
  tab.finger_up(finger: forefinger)
}

test "another finger pauses in mid-swing, and the swing goes on from the same hook" {
  set_time_limit(120s)
  tab = start_game(window: each((390, 844), (844, 390)), has_touch: true, frame_rate: 10)
  wait(1s)
  pad = css(each("#throw", ".room"))
  touch(tab, pad, thumb)
  wait(1s)
  tap(tab, "Pause")
  (paused_at, time) = (position(tab), progress(tab)[0])
  wait(1s)
  expect tab.is_visible("Paused") and time != "0:00.0" and progress(tab)[0] == time
  tab.finger_up(finger: thumb)
  touch(tab, css("#throw"), thumb)
  wait(1s)
  (x, y) = position(tab)
  expect x > paused_at.0 and (x - 800.0).hypot(y - 290.0) < 583.0 and heard().speed > 0.0
  expect tab.count(css(".loop polyline:not([points=''])")) == 2 and not tab.is_visible("Paused")
}

test "with a thumb on Brake, Mute, Pause and Carry on all work, and the brake stays on" {
  set_time_limit(120s)
  tab = start_game(window: (390, 844), has_touch: true, frame_rate: 10)
  wait(1s)
  touch(tab, css("#brake"), thumb)
  tap(tab, "Mute")
  expect is_muted(tab)
  tap(tab, "Mute")
  expect not is_muted(tab)
  tap(tab, "Pause")
  tap(tab, "Carry on")
  wait(1s)
  expect not tab.is_visible("Paused") and green_start(tab) == 50.0
  expect position(tab) == first_pencil
  tab.finger_up(finger: thumb)
  tap(tab, "Mute")
  expect is_muted(tab)
}

// When the thumb is down, next to the tap of another finger.
type Overlap = not_at_all | all_through | at_the_start | at_the_end | in_the_middle

data Hand { tab: BrowserTab, overlap: Overlap, thumb_rest: Text }

fn Hand.tap(self, target: Str) {
  if @overlap is :all_through | :at_the_start { touch(@tab, @thumb_rest, thumb) }
  touch(@tab, target, forefinger)
  if @overlap is :at_the_end | :in_the_middle { touch(@tab, @thumb_rest, thumb) }
  if @overlap is :at_the_start | :in_the_middle { @tab.finger_up(finger: thumb) }
  @tab.finger_up(finger: forefinger)
  if @overlap is :all_through | :at_the_end { @tab.finger_up(finger: thumb) }
}

test "each button of the title and the game does its job once, whenever another finger is down" {
  set_time_limit(120s)
  tab = open_page(window: (390, 844), has_touch: true, frame_rate: 10)
  on_card = Hand { tab, overlap: each(Overlap.all), thumb_rest: css(".insert h1") }
  on_card.tap("Thin tape")
  expect tab.is_checked("Thin tape")
  on_card.tap("Shelf")
  expect tab.count(css("#shelf")) == 1
  Hand { ..on_card, thumb_rest: css("#shelf h2") }.tap("Close the shelf")
  expect tab.count(css("#shelf")) == 0
  on_card.tap("Play")
  expect tab.is_visible("Creases over 110 g")

  on_brake = Hand { ..on_card, thumb_rest: css("#brake") }
  on_brake.tap("Mute")
  expect is_muted(tab)
  for (button, songs_loaded) in [("Carry on", 1), ("Start over", 1), ("New song", 2)] {
    on_brake.tap("Pause")
    expect tab.is_visible("Paused")
    on_brake.tap(button)
    wait(700ms)
    expect not tab.is_visible("Paused") and speaker.Speaker.load.calls.size == songs_loaded
    expect position(tab) == first_pencil and tab.count(css(".pad.held")) == 0
  }
}

test "each button of the finish and the shelf does its job once, whenever another finger is down" {
  set_time_limit(300s)
  tab = start_game(stock: :thin, window: (390, 1100), has_touch: true)
  _ = bring_home(tab, always_braking)
  wait(2s)
  for overlap in Overlap.all {
    hand = Hand { tab, overlap, thumb_rest: css("#condition") }
    hand.tap("Pause the tape")
    hand.tap("Scars")
    expect heard().speed == 0.0 and not tab.is_checked("Scars")
    hand.tap(css(".scars li:first-child button"))
    expect heard().speed == 1.0 and tab.is_checked("Scars")
  }

  hand = Hand { tab, overlap: :all_through, thumb_rest: css("#condition") }
  hand.tap("Mute")
  hand.tap("Thin tape")
  hand.tap("Copy a link")
  hand.tap("Save your tape")
  wait(1s)
  expect is_muted(tab) and not tab.is_checked("Thin tape")
  expect tab.copied()?.ends_with("/?song=1") == true and tab.downloads().size == 1
  if each(true, false) {
    hand.tap("Swing again")
  } else {
    hand.tap("Shelf")
    Hand { ..hand, thumb_rest: css("#shelf h2") }.tap(css("#shelf li button"))
  }

  expect progress(tab)[0] == "0:00.0" and tab.is_visible("Creases over 130 g")
}

test "a tap lets go of nothing, unless it starts a game" {
  set_time_limit(120s)
  tab = start_game(window: (390, 844), has_touch: true, frame_rate: 10)
  wait(1s)
  touch(tab, css("#brake"), thumb)
  touch(tab, css("#throw"), 3)
  wait(500ms)
  for button in ["Mute", "Pause"] {
    tap(tab, button)
    expect tab.count(css(".pad.held")) == 2
  }

  tap(tab, each("Start over", "New song"))
  wait(1s)
  expect tab.count(css(".pad.held")) == 0 and position(tab) == first_pencil
}

test "a finger that wobbles still taps, and one that slides away or is interrupted doesn't" {
  set_time_limit(120s)
  tab = start_game(window: (390, 844), has_touch: true, frame_rate: 10)
  wait(1s)
  touch(tab, css("#brake"), thumb)
  for y in [20.0, 200.0] {
    tab.finger_down("Mute", 16.0, 16.0, finger: forefinger)
    tab.finger_move("Mute", 12.0, y, finger: forefinger)
    tab.finger_up(finger: forefinger)
    expect is_muted(tab) and tab.count(css("#throw.held")) == 0
  }

  touch(tab, "Mute", forefinger)
  tab.cancel_touch()
  expect is_muted(tab)
}
