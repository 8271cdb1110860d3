// Tapping buttons while other fingers are down.
import test_tabs { BrowserTab, css, open_blank_tab, wait }
import ./helpers { FakeSpeaker, heard, position }
import ./speaker

with test_tabs, speaker.Speaker = FakeSpeaker {}

const thumb = 1
const forefinger = 2

fn open_phone(window: (Int, Int)) -> BrowserTab {
  tab = open_blank_tab()
  tab.add_touch_screen()
  tab.resize(window.0, window.1)
  tab.visit("/?song=1")
  tab.set_frame_rate(10)
  tab
}

fn start_on_phone(window: (Int, Int)) -> BrowserTab {
  tab = open_phone(window)
  tab.tap("Play")
  wait(1s)
  tab
}

fn touch(tab: BrowserTab, target: Str, finger: Int) {
  box = tab.bounding_box(target)
  tab.finger_down(target, box.width / 2.0, box.height / 2.0, finger: finger)
}

fn tap(tab: BrowserTab, target: Str) {
  touch(tab, target, forefinger)
  tab.finger_up(finger: forefinger)
}

fn counter(tab: BrowserTab) -> Text { tab.texts(css("#progress span"))[0] }
fn is_muted(tab: BrowserTab) -> Bool { tab.attribute("Mute", "aria-pressed") == "true" }

test "another finger pauses in mid-swing, and the swing goes on from the same hook" {
  set_time_limit(120s)
  tab = start_on_phone(each((390, 844), (844, 390)))
  pad = css(each("#throw", ".room"))
  touch(tab, pad, thumb)
  wait(1s)
  tap(tab, "Pause")
  (paused_at, time) = (position(tab), counter(tab))
  wait(1s)
  expect tab.is_visible("Paused") and time != "0:00.0" and counter(tab) == time
  tab.finger_up(finger: thumb)
  touch(tab, css("#throw"), thumb)
  wait(1s)
  (x, y) = position(tab)
  expect x > paused_at.0 and (x - 800.0).hypot(y - 290.0) < 583.0 and heard().speed > 0.0
  expect tab.count(css(".loop polyline:not([points=''])")) == 2 and not tab.is_visible("Paused")
}

test "with a thumb on Brake, Mute, Pause and Carry on all work, and the brake stays on" {
  set_time_limit(120s)
  tab = start_on_phone((390, 844))
  touch(tab, css("#brake"), thumb)
  tap(tab, "Mute")
  expect is_muted(tab)
  tap(tab, "Mute")
  expect not is_muted(tab)
  tap(tab, "Pause")
  tap(tab, "Carry on")
  wait(1s)
  expect not tab.is_visible("Paused") and tab.attribute(css("#gauge .band"), "x") == "50.0"
  expect position(tab) == (400.0, 560.0)
  tab.finger_up(finger: thumb)
  tap(tab, "Mute")
  expect is_muted(tab)
}
