import test_tabs { becomes_true, css, wait }
import ./helpers {
  FakeSpeaker, catch_hard, catch_of_258, green_start, heard, measure, numbers_in, progress,
  start_game,
}
import ./speaker

with test_tabs, speaker.Speaker = FakeSpeaker {}

test "before the first throw, the song is on the left reel and the leader on the right" {
  tab = start_game()
  expect tab.texts(css("#lengths")) == ["Left reel 240 + air 0 + right reel 170 = 410 cm"]
  expect progress(tab) == ["0:00.0", "0% in tune", "0 creases"]
  expect tab.texts(css(".readings > span"))
    == ["Tension 0 g", "Stopped 0.00×", "Creases over 130 g"]
  expect measure(tab, "#gauge .too-hard", "x") == 130.0

  // The packs' areas, less the hubs', are as 240 is to 170.
  expect measure(tab, ".cassette [transform^='translate(-22'] > .pack", "r") == 17.2
  expect measure(tab, ".cassette [transform^='translate(22'] > .pack", "r") == 14.9
}

test "a second of smooth swinging plays a second of the song, which is four parts in 96" {
  tab = start_game()
  tab.key_down("space")
  wait(750ms)
  tab.key_down("s")
  wait(300ms)
  expect progress(tab) == ["0:01.0", "4% in tune", "0 creases"]
  expect tab.attribute(css(".strip .tuned"), "d")
    == "M0 0h25v100h-25zM25 0h25v100h-25zM50 0h25v100h-25zM75 0h25v100h-25z"
  expect tab.attribute(css(".strip .head"), "d") == "M {heard().place / 1000} 0 v 100"
  expect numbers_in(tab, "#lengths b")[0] == 229 and tab.has_text(css("#pitch"), "In tune")
  expect tab.attribute(css("#gauge .needle"), "d") == "M {numbers_in(tab, "#tension b")[0]} -1 v 12"
}

test "the brake moves the green band up, by key or by its pad" {
  tab = start_game()
  expect (green_start(tab), measure(tab, "#gauge .band", "width")) == (10.0, 42.0)
  tab.key_down("s")
  wait(400ms)
  expect (green_start(tab), measure(tab, "#gauge .band", "width")) == (50.0, 65.0)
  tab.key_up("s")
  wait(400ms)
  expect green_start(tab) == 10.0
  tab.hover(css("#brake"))
  tab.pointer_down()
  wait(400ms)
  expect green_start(tab) == 50.0 and heard().place == 0
}

test "the three lengths add up on every frame of a rough swing" {
  tab = start_game()
  always(
    () => numbers_in(tab, "#lengths b") is [supply, air, take_up, 410]
      and supply + air + take_up == 410,
    () => catch_hard(tab, catch_of_258),
  )
}

test "a hard catch shows on the loop and on the strip, at the place that the speaker is given" {
  tab = start_game()
  catch_hard(tab, catch_of_258)
  [crease] = heard().creases[..] else panic("there should be one crease")
  expect tab.texts(css("#progress .creases")) == ["1 crease"]
    and tab.count(css(".loop .crease")) == 1
  expect measure(tab, ".strip .scar", "x") == F64(crease.from / 1000)
  expect measure(tab, ".strip .scar", "width") == F64(crease.to / 1000 - crease.from / 1000)

  // The scar outlasts the drop that winds the song back to its start.
  wait(9s)
  expect heard().place == 0 and heard().creases == [crease]
  expect measure(tab, ".strip .scar", "x") == F64(crease.from / 1000)
}

test "the first swing is coached, and following the words reaches the second hook" {
  tab = start_game()
  expect tab.is_visible("Hold Throw to loop the ringed hook.")
  tab.key_down("space")
  expect becomes_true(2s, () => tab.is_visible("Hold Brake through the dip to stay in tune."))
  tab.key_down("s")
  expect becomes_true(2s, () => tab.is_visible("Let go as you rise!"))
  expect tab.count(css(".quaver.pitch-in_tune")) > 0
  wait(300ms)
  tab.key_up("s")
  tab.key_up("space")
  wait(300ms)
  expect tab.is_visible("Hold Throw again to catch the next one.")
  expect tab.attribute(css(".target"), "transform") == "translate(1400.0 380.0)"
  tab.key_down("space")
  wait(1s)
  expect tab.attribute(css(".target"), "transform") == "translate(2000.0 470.0)"
}

test "a fall with no hook ringed is told that there's none in reach" {
  tab = start_game(frame_rate: 50)
  tab.key_down("space")
  wait(500ms)
  tab.key_up("space")
  wait(2s)
  expect tab.count(css(".target")) == 0
  expect tab.texts(css("#advice")) == ["No hook in reach."]
}

test "a hard catch and a drop are each explained" {
  tab = start_game()
  catch_hard(tab, catch_of_258)
  [crease] = heard().creases[..] else panic("there should be one crease")
  expect crease.from / 10_000 == 14
  expect tab.is_visible("Hard catch! {crease.tension} g creased the song at 0:01.4.")
  expect becomes_true(9s, () => tab.is_visible("Dropped! Back to the last pencil."))
  wait(500ms)
  expect heard().speed < 0.0 and tab.has_text(css("#pitch"), "Rewinding")
}

test "the pads name their keys, except on a touch screen" {
  is_touch = each(false, true)
  tab = start_game(has_touch: is_touch)
  expect tab.texts(css(".pad b")) == ["Brake", "Throw"]
  expect tab.texts(css(".pad kbd")) == if is_touch { [] } else { ["S", "↓", "Space"] }
}
