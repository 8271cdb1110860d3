// The top panel and the pads.
import test_tabs { css, wait }
import ./helpers { FakeSpeaker, catch_hard, catch_of_258, heard, measure, progress, start_game }
import ./speaker

with test_tabs, speaker.Speaker = FakeSpeaker {}

test "before the first throw, the top panel counts nothing" {
  expect progress(start_game()) == ["0:00.0", "0% in tune", "0 creases"]
}

test "a second of smooth swinging plays a second of the song, which is four parts in 96" {
  tab = start_game()
  tab.key_down("space")
  wait(750ms)
  tab.key_down("s")
  wait(300ms)
  expect progress(tab) == ["0:01.0", "4% in tune", "0 creases"]
  expect tab.attribute(css(".strip .tuned"), "d")
    == "M0 0h25v100h-25zM25 0h25v100h-25zM50 0h25v100h-25zM75 0h25v100h-25z"
  expect tab.attribute(css(".strip .head"), "d") == "M {heard().place / 1000} 0 v 100"
}

test "a hard catch shows on the loop and on the strip, at the place that the speaker is given" {
  tab = start_game()
  catch_hard(tab, catch_of_258)
  [crease] = heard().creases[..] else panic("there should be one crease")
  expect tab.texts(css("#progress .creases")) == ["1 crease"]
    and tab.count(css(".loop .crease")) == 1
  expect measure(tab, ".strip .scar", "x") == F64(crease.from / 1000)
  expect measure(tab, ".strip .scar", "width") == F64(crease.to / 1000 - crease.from / 1000)

  // The scar outlasts the drop that winds the song back to its start.
  wait(9s)
  expect heard().place == 0 and heard().creases == [crease]
  expect measure(tab, ".strip .scar", "x") == F64(crease.from / 1000)
}

test "the pads name their keys, except on a touch screen" {
  is_touch = each(false, true)
  tab = start_game(has_touch: is_touch)
  expect tab.texts(css(".pad b")) == ["Brake", "Throw"]
  expect tab.texts(css(".pad kbd")) == if is_touch { [] } else { ["S", "↓", "Space"] }
}
