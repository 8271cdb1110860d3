// The mark that a hard catch leaves on the main gauge.
import test_tabs { BrowserTab, becomes_true, css, wait }
import ./helpers { FakeSpeaker, LateThrow, catch_of_157, heard, numbers_in, start_game, throw_late }
import ./speaker
import ./tape { Crease }

with test_tabs, speaker.Speaker = FakeSpeaker {}

fn tension(tab: BrowserTab) -> Int { numbers_in(tab, "#tension b")[0] }

// Whether there's one mark, which reads these grams and is at this place on the scale.
fn is_marked(tab: BrowserTab, grams: Int, at: Int) -> Bool {
  tab.texts(css("#worst")) == ["{grams} g"]
    and tab.attribute(css("#gauge .mark"), "d") == "M {at} -1 v 12"
}

fn has_no_mark(tab: BrowserTab) -> Bool { tab.count(css("#worst, .mark")) == 0 }

fn wait_out_catch(tab: BrowserTab) {
  expect becomes_true(1s, () => tension(tab) > 130)
  expect becomes_true(1s, () => tension(tab) <= 130)
}

test "a hard catch's worst tension is marked for a second and a half, and the needle moves on" {
  tab = start_game(frame_rate: 50)
  throw_late(tab, catch_of_157)
  expect has_no_mark(tab)
  wait_out_catch(tab)
  expect heard().creases == [Crease { from: 90_615, to: 169_668, tension: 157 }]
  wait(1s)
  expect is_marked(tab, 157, at: 157)
  expect tension(tab) < 130
    and tab.attribute(css("#gauge .needle"), "d") == "M {tension(tab)} -1 v 12"
  wait(460ms)
  expect is_marked(tab, 157, at: 157)
  wait(60ms)
  expect has_no_mark(tab)
}

// The game moves on by at most a tenth of a second in a frame, so it's slow below 10 a second.
test "the frame that shows a crease marks its tension, at any frame rate" {
  rate = each(1, 3, 10, 24, 60, 144)
  tab = start_game(frame_rate: 10)
  throw_late(tab, LateThrow { hold: 800ms, fall: each(300ms, 500ms, 800ms) })
  tab.set_frame_rate(rate)
  var shown = List<Crease>()
  for _ in 0..max(rate, 10) * 6 / 10 {
    wait(1s / rate)
    creases = heard().creases
    if creases != shown and creases.last() is some(crease) {
      expect is_marked(tab, crease.tension, at: min(crease.tension, 170))
    }

    shown = creases
  }

  expect shown.size == 1
}

test "a pause doesn't use up the mark's time" {
  tab = start_game(frame_rate: 50)
  throw_late(tab, catch_of_157)
  wait_out_catch(tab)
  tab.press("escape")
  wait(3s)
  expect is_marked(tab, 157, at: 157)
}

test "a tension off the scale is marked at its end, until a lighter catch takes its place" {
  tab = start_game(frame_rate: 50)
  throw_late(tab, LateThrow { hold: 1000ms, fall: 700ms })
  wait(220ms)
  expect is_marked(tab, 229, at: 170)
  tab.key_up("space")
  wait(20ms)
  tab.key_down("space")
  wait(700ms)
  expect heard().creases.map(crease => crease.tension) == [229, 185]
  expect is_marked(tab, 185, at: 170)
}

test "the mark's figure is drawn at the mark" {
  set_time_limit(120s)
  tab = start_game(frame_rate: 10)
  throw_late(tab, LateThrow { hold: 800ms, fall: each(300ms, 700ms) })
  wait_out_catch(tab)
  (figure, mark) = (tab.bounding_box(css("#worst")), tab.bounding_box(css(".mark")))
  expect (figure.x + figure.width).is_near(mark.x + mark.width / 2.0, 3.0)
  expect (figure.y + figure.height).is_near(mark.y, 3.0)
}
