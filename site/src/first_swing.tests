// The first swing that README.md shows a newcomer. If this changes, so must that.
import test_tabs { BrowserTab, becomes_true, css, wait }
import ./helpers { FakeSpeaker, has_loop, progress, start_game }
import ./speaker

with test_tabs, speaker.Speaker = FakeSpeaker {}

fn wait_for_counter(tab: BrowserTab, time: Str) {
  expect becomes_true(2s, () => progress(tab)[0] == time)
}

fn advice(tab: BrowserTab) -> Text { tab.texts(css("#advice"))[0] }

test "README.md's first swing goes just as it's shown, even a fifth of a second late" {
  set_time_limit(120s)
  late = each(0ms, 100ms, 200ms)
  tab = start_game(frame_rate: each(50, 60))
  expect tab.texts(css("h1")) == ["Borrowed Bus Home"]
  expect advice(tab) == "Hold Throw to loop the ringed hook."
  tab.key_down("space")

  wait_for_counter(tab, "0:00.9")
  expect advice(tab) == "Hold Brake through the dip to stay in tune."
  wait(late)
  tab.key_down("s")

  wait_for_counter(tab, "0:02.3")
  expect advice(tab) == "Let go as you rise!" and tab.has_text(css("#pitch"), "In tune")
  expect progress(tab) == ["0:02.3", "{if late == 0ms { 9 } else { 8 }}% in tune", "0 creases"]
  wait(late)
  tab.key_up("s")
  tab.key_up("space")

  wait_for_counter(tab, "0:02.6")
  expect advice(tab) == "Hold Throw again to catch the next one."
  expect tab.attribute(css(".target"), "transform") == "translate(1400.0 380.0)"
  wait(late)
  tab.key_down("space")

  wait_for_counter(tab, "0:03.2")
  expect progress(tab)[2] == "0 creases" and has_loop(tab)

  // The plane is the hook that's held, so the ring has moved on to the lamp after it.
  expect tab.attribute(css(".target"), "transform") == "translate(2000.0 470.0)"
}
