// The gauges: the three lengths, the needle, the green and the red, and a hard catch's flag.
import test_tabs { BrowserTab, becomes_true, css, wait }
import ./helpers {
  FakeSpeaker, LateThrow, catch_hard, catch_of_157, catch_of_258, green_start, heard, measure,
  numbers_in, red_of, start_game, throw_late,
}
import ./speaker
import ./tape { Crease, Stock }

with test_tabs, speaker.Speaker = FakeSpeaker {}

fn tension(tab: BrowserTab) -> Int { numbers_in(tab, "#tension b")[0] }

test "before the first throw, the song is on the left reel and the leader on the right" {
  tab = start_game()
  expect tab.texts(css("#lengths")) == ["Left reel 240 + air 0 + right reel 170 = 410 cm"]
  expect tab.texts(css(".readings > span"))
    == ["Tension 0 g", "Stopped 0.00×", "Creases over 130 g"]
  expect measure(tab, "#gauge .too-hard", "x") == 130.0

  // The packs' areas, less the hubs', are as 240 is to 170.
  expect measure(tab, ".cassette [transform^='translate(-22'] > .pack", "r") == 17.2
  expect measure(tab, ".cassette [transform^='translate(22'] > .pack", "r") == 14.9
}

test "in a smooth swing, the gauges show the tape that's left, the pitch and the tension" {
  tab = start_game()
  tab.key_down("space")
  wait(750ms)
  tab.key_down("s")
  wait(300ms)
  expect numbers_in(tab, "#lengths b")[0] == 229 and tab.has_text(css("#pitch"), "In tune")
  expect tab.attribute(css("#gauge .needle"), "d") == "M {tension(tab)} -1 v 12"
}

test "the three lengths add up on every frame of a rough swing" {
  tab = start_game()
  always(
    () => numbers_in(tab, "#lengths b") is [supply, air, take_up, 410]
      and supply + air + take_up == 410,
    () => catch_hard(tab, catch_of_258),
  )
}

test "the brake moves the green band up, by key or by its pad" {
  tab = start_game()
  expect (green_start(tab), measure(tab, "#gauge .band", "width")) == (10.0, 42.0)
  tab.key_down("s")
  wait(400ms)
  expect (green_start(tab), measure(tab, "#gauge .band", "width")) == (50.0, 65.0)
  tab.key_up("s")
  wait(400ms)
  expect green_start(tab) == 10.0
  tab.hover(css("#brake"))
  tab.pointer_down()
  wait(400ms)
  expect green_start(tab) == 50.0 and heard().place == 0
}

test "both gauges are red from the limit, and their green stops short of it" {
  (stock, red, green_width) = each((Stock.standard, 130, "65.0"), (Stock.thin, 110, "59.0"))
  tab = start_game(stock: stock)
  tab.key_down("space")
  tab.key_down("s")
  wait(400ms)
  for gauge in ["#gauge", ".stage"] {
    expect red_of(tab, gauge) == (some("{red}"), some("{170 - red}"))
    expect tab.attribute(css("{gauge} .band"), "x") == "50.0"
    expect tab.attribute(css("{gauge} .band"), "width") == green_width
  }
}

// Whether there's one mark, which reads these grams and is at this place on the scale.
fn is_marked(tab: BrowserTab, grams: Int, at: Int) -> Bool {
  tab.texts(css("#worst")) == ["{grams} g"]
    and tab.attribute(css("#gauge .mark"), "d") == "M {at} -1 v 12"
}

fn has_no_mark(tab: BrowserTab) -> Bool { tab.count(css("#worst, .mark")) == 0 }

fn wait_out_catch(tab: BrowserTab) {
  expect becomes_true(1s, () => tension(tab) > 130)
  expect becomes_true(1s, () => tension(tab) <= 130)
}

test "a hard catch's worst tension is marked for a second and a half, and the needle moves on" {
  tab = start_game(frame_rate: 50)
  throw_late(tab, catch_of_157)
  expect has_no_mark(tab)
  wait_out_catch(tab)
  expect heard().creases == [Crease { from: 90_615, to: 169_668, tension: 157 }]
  wait(1s)
  expect is_marked(tab, 157, at: 157)
  expect tension(tab) < 130
    and tab.attribute(css("#gauge .needle"), "d") == "M {tension(tab)} -1 v 12"
  wait(460ms)
  expect is_marked(tab, 157, at: 157)
  wait(60ms)
  expect has_no_mark(tab)
}

// The game moves on by at most a tenth of a second in a frame, so it's slow below 10 a second.
test "the frame that shows a crease marks its tension, at any frame rate" {
  rate = each(1, 3, 10, 24, 60, 144)
  tab = start_game(frame_rate: 10)
  throw_late(tab, LateThrow { hold: 800ms, fall: each(300ms, 500ms, 800ms) })
  tab.set_frame_rate(rate)
  var shown = List<Crease>()
  for _ in 0..max(rate, 10) * 6 / 10 {
    wait(1s / rate)
    creases = heard().creases
    if creases != shown and creases.last() is some(crease) {
      expect is_marked(tab, crease.tension, at: min(crease.tension, 170))
    }

    shown = creases
  }

  expect shown.size == 1
}

test "a pause doesn't use up the time that a hard catch is marked for" {
  tab = start_game(frame_rate: 50)
  throw_late(tab, catch_of_157)
  wait_out_catch(tab)
  tab.press("escape")
  wait(3s)
  expect is_marked(tab, 157, at: 157)
}

test "a tension off the scale is marked at its end, until a lighter catch takes its place" {
  tab = start_game(frame_rate: 50)
  throw_late(tab, LateThrow { hold: 1000ms, fall: 700ms })
  wait(220ms)
  expect is_marked(tab, 229, at: 170)
  tab.key_up("space")
  wait(20ms)
  tab.key_down("space")
  wait(700ms)
  expect heard().creases.map(crease => crease.tension) == [229, 185]
  expect is_marked(tab, 185, at: 170)
}

test "a hard catch's worst tension is written at its mark on the gauge" {
  set_time_limit(120s)
  tab = start_game(frame_rate: 10)
  throw_late(tab, LateThrow { hold: 800ms, fall: each(300ms, 700ms) })
  wait_out_catch(tab)
  (figure, mark) = (tab.bounding_box(css("#worst")), tab.bounding_box(css(".mark")))
  expect (figure.x + figure.width).is_near(mark.x + mark.width / 2.0, 3.0)
  expect (figure.y + figure.height).is_near(mark.y, 3.0)
}
