// The mark that a hard catch leaves on the main gauge.
import test_tabs { BrowserTab, becomes_true, css, wait }
import ./helpers { FakeSpeaker, heard, start_game }
import ./speaker
import ./tape { Crease }

with test_tabs, speaker.Speaker = FakeSpeaker {}

// Swings from the first pencil, falls, and throws again.
fn throw_late(frame_rate: Int, hold: Duration, fall: Duration) -> BrowserTab {
  tab = start_game()
  tab.set_frame_rate(frame_rate)
  wait(100ms)
  tab.key_down("space")
  wait(hold)
  tab.key_up("space")
  wait(fall)
  tab.key_down("space")
  tab
}

fn tension(tab: BrowserTab) -> Int {
  tab.texts(css("#tension b"))[0].cut(' ').0.to_int() else panic("that isn't a number")
}

// Whether there's one mark, which reads these grams and is at this place on the scale.
fn is_marked(tab: BrowserTab, grams: Int, at: Int) -> Bool {
  tab.texts(css("#worst")) == ["{grams} g"]
    and tab.attribute(css("#gauge .mark"), "d") == "M {at} -1 v 12"
}

fn has_no_mark(tab: BrowserTab) -> Bool { tab.count(css("#worst, .mark")) == 0 }

fn wait_out_catch(tab: BrowserTab) {
  expect becomes_true(1s, () => tension(tab) > 130)
  expect becomes_true(1s, () => tension(tab) <= 130)
}

test "a hard catch's worst tension is marked for a second and a half, and the needle moves on" {
  tab = throw_late(50, 800ms, 300ms)
  expect has_no_mark(tab)
  wait_out_catch(tab)
  expect heard().creases == [Crease { from: 90_615, to: 169_668, tension: 157 }]
  wait(1s)
  expect is_marked(tab, 157, at: 157)
  expect tension(tab) < 130
    and tab.attribute(css("#gauge .needle"), "d") == "M {tension(tab)} -1 v 12"
  wait(460ms)
  expect is_marked(tab, 157, at: 157)
  wait(60ms)
  expect has_no_mark(tab)
}

type FrameRate = Int where 2 <= it <= 60

// The game moves on by at most a tenth of a second in a frame, so it's slow below 10 a second.
test "the frame that shows a crease marks its tension, at any frame rate" (
  rate: FrameRate,
  held: u8,
  fallen: u8,
) {
  set_time_limit(120s)
  tenth = 1s / min(rate, 10)
  tab = throw_late(rate, tenth * (8 + Int(held) % 8), tenth * (3 + Int(fallen) % 6))
  var shown = List<Crease>()
  for _ in 0..max(rate, 10) {
    wait(1s / rate)
    creases = heard().creases
    if creases != shown and creases.last() is some(crease) {
      expect is_marked(tab, crease.tension, at: min(crease.tension, 170))
    }

    shown = creases
  }
}
