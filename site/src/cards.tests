// How the title opens.
import test_tabs { css, wait }
import ./helpers { FakeSpeaker, is_in_card, is_in_card_above_buttons, open_page }
import ./speaker

with test_tabs, speaker.Speaker = FakeSpeaker {}

test "on a small phone the title opens with its name and Play whole, and the rest can be reached" {
  set_time_limit(120s)
  tab = open_page(window: each((320, 568), (568, 320), (667, 375), (375, 553)), frame_rate: 4)
  wait(500ms)
  expect is_in_card_above_buttons(tab, css("h1")) and tab.texts(css("h1")) == ["Swinging on Side A"]
  expect is_in_card(tab, "Play")
  tab.scroll_by(css(".insert"), 0.0, 1000.0)
  expect is_in_card_above_buttons(tab, css("dd:last-child"))
    and is_in_card_above_buttons(tab, "Thin tape")
  tab.reload()
  tab.press(each("enter", "space"))
  expect tab.is_visible("Hold Throw to loop the ringed hook.")
}
